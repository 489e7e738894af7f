# Notes

## Open questions about the spec
- **How often is "repeatedly"?** Taken as twice.
- **When has a step changed?** Taken strictly: its words have to change. A new size, a finished
  nearer stop, or other capitals and punctuation don't make it a new step.
- **Is moving without finishing a step?** It can be reported. It is counted apart from the finished
  steps, and is never a stall.

## Rules that must always hold
1. The step on my sign leads toward a destination that I still want.
2. The step on my sign has no unfinished step before it.
3. A step that stalled twice is never put on my sign again in the same words.
4. My road story counts exactly the steps that I reported.
5. A day when I said nothing is never counted or described as a failure.
6. Once the journal has answered me, what I told it is saved.
