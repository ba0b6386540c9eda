# Notes

## Open questions
- **May an area be suggested before its reserve begins?** For now it may, but only for the days
  before the reserve, and the suggestion says so. A committee that wants the grass left standing
  until then has to start the reserve earlier.
- **How much clear ground is too little?** For now, under 60% of the area. An option changes it.
- **What grows under the clouds?** In an area that's clear enough, the estimate takes hidden ground
  to be like the rest. The days from clear ground alone are printed beside it.

## Rules that must always hold
1. An area that the committee has reserved is never suggested, and no suggested stay runs into a
   reserve.
2. An area with too little clear ground is reported as unknown, and is never suggested.
3. Clear and hidden cells add up exactly to each area's size.
4. Each cell's estimate comes from its latest clear reading, and never from a cloud or a shadow.
5. The SIMD estimates match the plain integer version exactly.
6. The herd is never promised more days than the estimated forage would feed it, and no ground is
   credited with more grass than anyone measured.
