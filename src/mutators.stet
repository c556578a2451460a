// The methods that change a list, a set, a dictionary or a deque in place. Three parts of the
// program ask about them, and they don't all count the same ones. Each difference affects some
// answer, as mutators.tests shows, so to remove one is to change the program's behavior.

const resizing: List<Text> = [
  "add", "append", "clear", "discard", "extend", "insert", "pop", "popitem", "remove", "setdefault",
  "update", "__delitem__", "__setitem__",
]

const resizing_deque: List<Text> = ["appendleft", "popleft"]
const reordering: List<Text> = ["reverse", "sort"]

const updating_set: List<Text> = [
  "difference_update", "intersection_update", "symmetric_difference_update",
]

// Whether this changes a table that has been handed to a function. Every kind counts.
pub fn is_mutator(method: Str) -> Bool {
  resizes(method) or reordering.has(method) or updating_set.has(method)
}

// Whether a trace forgets if a value is empty, once this is called on it. Reordering can't change
// that. A set's updates can, so leaving them out is a known limit.
pub fn resizes(method: Str) -> Bool { resizing.has(method) or resizing_deque.has(method) }

// Those that the parser takes to change the global that they're called on. A deque's two are left
// out, so it takes them for any other call, which may change its argument instead.
pub const for_parser: List<Text> = resizing + reordering + updating_set
