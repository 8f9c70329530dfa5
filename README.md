# One Interview, Many Benefits

An HTTP service that screens a household for many aid programs at once.
