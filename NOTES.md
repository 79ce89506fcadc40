# Notes

## Open questions
- **What should be lost when the pool fills?** The spec says only that it's listed. Sound that's already waiting is kept, and new sound is lost, from the remarks that began last.
- **What is silence?** Here it's anything below a fixed level, which an option sets. A track whose background noise is above that level is one endless remark, and everyone else waits for it.

## Rules that must always hold
1. I never hear two people at once, and nobody's remark is interrupted by another.
2. Remarks play in the order they began.
3. Speech reaches me sample for sample, with its lead-in. Only silence is ever shortened.
4. Sound is lost only when the pool is full, and every lost stretch is listed with its speaker.
5. The list tells the truth about when each remark was played, and how late.
6. The sound that waits never takes more room than the pool, however long the conversation.
7. My recordings are never overwritten, and a failed run leaves no half-written track.
