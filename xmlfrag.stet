// Reads XML within a budget, and moves elements between documents without changing their
// namespaces.
