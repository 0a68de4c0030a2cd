// The limits on what a command may ask for, and where each is checked. main's `job_for` makes the
// checks that reading the options doesn't.
//
// README.md, the messages that refuse options, and limits_spec.stet have their own copies of these.

// The type NodeCount checks this, as --nodes is read.
pub const max_nodes = 100_000

// A case's nodes times its runs, since a study keeps all of a case's runs in memory.
// options.Plan.check_size checks it.
pub const max_nodes_times_runs = 30_000_000

// About how many messages a run can have on their way at once, which is round times overlap.
// workload.has_too_many_messages checks it.
pub const max_messages_at_once = 10_000_000

// About how many messages a run that stalls can send in all, which is round times length.
// workload.can_stall_long checks it. A run that's over it has a warning, and isn't refused.
pub const max_messages_without_warning = 30_000_000

// The type options.Step checks this, as --every is read.
pub const min_step = 1ms

// How many steps of --every the time limit can be. options.Focus.check_step checks it.
pub const max_steps = 10_000

// How many different nodes --follow can name. options.Focus.followed checks it.
pub const max_followed = 1000
