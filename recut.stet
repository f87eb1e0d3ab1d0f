// Compares two cuts of a film, for an editing tool in C++ to call.
