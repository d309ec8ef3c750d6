# Notes

## Open questions
- **Does a note excuse a lesson that it only partly covers?** Taken as no: every minute of the
  lesson has to be covered. A dentist visit that ends five minutes into a lesson doesn't explain
  missing all of it.
- **What if a whole class is marked absent in its last lesson?** That looks like a register mistake,
  but each pupil has also disappeared. The safer rule wins, so they're all listed for a call.
- **Does one child's note cover their siblings?** Only if it names them, or says `all`.

## Rules that must always hold
1. Every absence mark gets exactly one outcome.
2. A note never excuses a lesson outside its stated period and travel allowance.
3. A note never excuses a child that it isn't about.
4. A present mark is never changed.
5. A pupil who disappears midway through the day without a note is always listed, even if the
   register looks mistaken.
6. Nobody is called about a lesson that a note or a school trip covers.
