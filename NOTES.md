# Notes

## Open questions
- **May a field lie in a gap?** SPEC.md says both that stamping changes only the declared fields
  and that gaps remain gaps. Calibration often has a flash page of its own, which neither the loader
  nor the application fills. So a field may lie in a gap, where it fills its own addresses and no
  others, or over firmware bytes, which it replaces. The map says which, for every field.
- **Whose start address counts?** A loader and an application usually each have one, and a file can
  hold only one. It isn't a byte at an address, so a difference isn't refused: the first input that
  has one gives it, and the command says which ones it left out.

## Rules that must always hold
1. Inputs that put different bytes at one address are refused. Inputs that agree are never refused
   for overlapping.
2. Every byte keeps its address, and gaps remain gaps, in whichever format it's read or written.
3. Stamping changes only the declared fields, and a unit's file holds that unit's values.
4. A value that doesn't fit its field is refused. It's never wrapped or cut short.
5. A damaged or unfinished hex file is refused.
6. No two units of a batch get the same serial number.
7. A batch is written whole or not at all, and never over an input or an earlier batch.
