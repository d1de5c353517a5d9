// Entering and leaving a context manager, by a with or through an exit stack.
part of walk
