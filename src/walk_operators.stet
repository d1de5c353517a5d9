// A class that has its own `in` is a container whose operators are followed, as its methods are.
part of walk
