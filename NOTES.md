# Notes

## Open questions about the spec
- **What is a stretch?** Taken as the prose of one paragraph, heading or list item, between any tags
  and code. If no one chain explains it, each of its words becomes a stretch of its own.
- **What format are the articles in?** The spec doesn't say, and it matters, since `&amp;` is damage
  in plain text and correct in HTML. Plain text, Markdown and HTML are all read, each by its own
  rules.

## Rules that must always hold
1. Applying the reported damage to a repaired stretch gives back the original exactly.
2. A repair never turns visible text into an active tag.
3. A stretch whose evidence is tied, or that has lost characters, stays as it is and is flagged.
4. Code examples are left alone.
5. Nothing changes without being reported, and text that shows no damage doesn't change.
6. The original articles are never overwritten.
