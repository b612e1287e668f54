# Notes

## Open questions about the spec

- **What is the limit measured in?** We chose bytes. So a report also gives its dump's size, and
  an invitation reserves exactly that much.
- **What makes a report distinct?** Two crashes can look exactly alike, so the laptop gives each an
  id. A report is the same as another if both the laptop's name and the id are.
- **What adds variety?** A model or a build that the group has neither a dump nor an invitation
  for. A new pairing of a model and a build that it already has doesn't.
- **May a group's only dump make room for another group's first?** The spec leaves that open, and
  we never do it. An invitation may go unanswered, and both groups would then have nothing. So a
  store that is full of only dumps takes no more until the administrator raises the limit or
  deletes some.
- **What if the limit is set below what's held?** Spare dumps are displaced to fit. If that isn't
  enough, the new limit is refused and nothing is displaced.
- **Which calls are generic?** There's a built-in list, which the operator can replace.

## Rules that must always hold

1. Every distinct report is counted once, whether or not its dump is wanted, however often it's
   sent and however groups are merged.
2. Stored dumps and outstanding invitations together never exceed the limit.
3. A group's only dump is never displaced, whether for another group's second or for anything else.
4. A dump is only asked for if it adds variety to its group, or an engineer requested it.
5. No dump is displaced for nothing: a declined report or a refused limit leaves them all in place.
6. Only engineers and the administrator can download a dump, and they get the bytes that the
   invited laptop sent. Only the administrator can set the limit or delete a dump.
