# Notes

## Open questions
- **How many senders make a campaign?** The spec doesn't say. It's three, so that a couple who
  write one letter together aren't taken for a campaign.
- **Does someone who reverses a letter's meaning count in its campaign?** They do, since the
  program compares words and not opinions. Their change is listed under their name.

## Rules that must always hold
1. None of my own wording is discarded as boilerplate, even if I changed just one word.
2. My message counts once, however many mailboxes it's found in.
3. An ordinary sentence of mine that begins with "From" never splits my message.
4. My response is in the table exactly once, in a campaign or among the individual responses.
5. A campaign's text is given once, and has no wording that only one sender used.
6. I count as one sender of a campaign, however often I sent its letter.
