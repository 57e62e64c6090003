# refcount
Reference counts that are packed into a tagged header word, and saturate instead of overflowing.
