# Notes

## Open questions about the spec
- **What is an event's margin?** Taken to be the room that the joint has left at that moment: 0 at a
  limit, the warning margin at a warning, and the distance to zero at the edge of the flip band. It
  isn't how close the joint came afterwards.
- **Does coming back count as a crossing?** Taken to, for limits and warnings, so events also have a
  `direction` that filters can test. Only entering the flip band is an event.
- **Does touching a limit count?** Taken to, since a controller may stop a joint right on its soft
  limit. It's one `enter` event, with no `leave`, because the joint never got past.
- **What of a joint that's already past a limit, or inside the band, when a log begins?** It crossed
  nothing between two samples, so there's no event until it comes back.
- **The spec gives no file formats.** The ones in README.md were chosen here.

## Rules that must always hold
1. A crossing's time lies between its two samples, and the straight line through them meets the
   limit exactly there.
2. No crossing is missed, even if a joint goes right through the flip band between two samples.
3. A crossing is reported once, even when a sample sits exactly on the limit.
4. An event is printed if some filter matches it, and only then.
5. A filter that can't decide an event stops the run and names the field it lacks.
6. A damaged input stops the run. It never passes for a log with no events.
