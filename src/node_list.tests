import ./wording { id_ranges }

fn ids_to_follow(text: Str) -> List<NodeId>? {
  (try (try NodeList.read(text)).ids(256)).keys().sorted()
}

test ids_to_follow {
  "7"                      => [7]
  "0-2, 7"                 => [0, 1, 2, 7]
  "0-2,7"                  => [0, 1, 2, 7]
  " 7 , 3-3 "              => [3, 7]
  "3, 0-1,1, 1-3"          => [0, 1, 2, 3]
  "0-256"                  => none
  "0-{1 << 56}"            => none
  "2-1"                    => none
  "0-99999999999999999999" => none
}

test "an empty or malformed list is refused" {
  text =
    each("", " ", ",", "1,", ",1", "1,,2", "1 2", "1 - 2", "-1", "+1", "1-", "1-2-3", "1.0", "A")
  expect NodeList.read(text) is none
}

test "whatever a verdict prints can be read back" (first: u8, rest: List<u8>) {
  ids = Set.of(([first] + rest).map(id => NodeId(id))).keys().sorted()
  printed = id_ranges(ids)
  expect ids_to_follow(printed) == ids and ids_to_follow(printed.replace(" ", "")) == ids
}
