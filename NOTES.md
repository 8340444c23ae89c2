# Notes

## Open questions
SPEC.md is a brief, so every number in the game is our choice.

## Rules that must always hold
1. The scientists' map holds only evidence that they reached and examined. They never peek at where
   I live.
2. A print earns their interest once, however often they walk past it.
3. Sweeping removes my print and leaves a faint mark, which stays until the stated amount of new
   snow has fallen, and no longer.
4. I only lose for a reason that I could see: their interest ran out, enough evidence pointed at my
   den, or my larder was bare.
5. Food only comes from their pantry, once a night.
6. I can always walk to the pantry and back to my den.
