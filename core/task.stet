// Stands for a task in the kernel that started it. No number is used twice.
//
// Every layer passes a task as a `Task`. Its bare number is called `id`, and is only used to find
// its place in a list.
pub type Task = distinct Int
