// Futures and tasks, whose outcome is shared data of its own.
part of walk
