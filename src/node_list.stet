// A list of nodes as it's typed, such as "0-2, 7".
import ./poll { NodeId }

// It includes both ends.
pub data IdRange { first: NodeId, last: NodeId } where first <= last

// The ranges may overlap, and come in any order.
pub data NodeList { ranges: List<IdRange> } where ranges.size > 0

pub spec fn NodeList.names(self, id: Int) -> Bool {
  any range in @ranges { range.first <= id <= range.last }
}

pub NodeList is Shown {
  fn text(self) -> Text {
    @ranges.map(range => "{range.first}-{range.last}").join(", ")
  }
}

pub NodeList is FromText {
  misfit = "has to be ids of nodes, or ranges of them from low to high, such as 0-2,7"

  fn read(text: Str) -> NodeList? {
    var ranges = List<IdRange>()
    for part in text.split(',') {
      (low, high) = part.trim_chars(" ").cut('-')
      first = try read_id(low)
      last = try read_id(high else low)
      if first > last { return none }
      ranges.push(IdRange { first, last })
    }

    NodeList { ranges }
  }
}

fn read_id(digits: Str) -> NodeId? { NodeId.of(try digits.parse_digits(10)) }

// The different ids, or none if there are more than `limit`. It stops there, however long a range
// is.
pub fn NodeList.ids(self, limit: Size) -> Set<NodeId>? {
  claim if result is some(ids) {
    ids.size <= limit and every id: NodeId { ids.has(id) == @names(id) }
  }

  var ids = Set<NodeId>()
  for range in @ranges {
    for id in range.first..range.last + 1 {
      ids.add(id)
      if ids.size > limit { return none }
    }
  }

  ids
}
