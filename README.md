# Whose Turn to Float

An HTTP service that tells charge nurses who is due to work on another unit or stay home, while
keeping the skills that their own shift needs.
