# Notes

## Rules that must always hold
1. None of my own wording is discarded as boilerplate, even if I changed just one word. Merging never
   loses a paragraph of mine, even a repeated one, whichever copy is read first. `--questions` leaves
   out nothing but the questions and their labels.
2. My message counts once, however many mailboxes it's found in, and even if one of its copies gained a
   Reply-To. It counts once, and I count once, whichever of the named lists it came through, so long as
   each copy still has my From address, in From or as the Reply-To that counts. If a list replaced my
   own Reply-To, the message has to have come directly too.
3. An ordinary sentence of mine that begins with "From" never splits my message.
4. My response is in the table exactly once, in a campaign or among the individual responses. I count
   as one sender of a campaign, however often I sent its letter.
5. A campaign's letter is given once, and has no wording that only one sender in the run used. Its
   short answers never have a paragraph that half or more of its senders didn't put there.
6. Three or more people who write under their own names through one address each count once, and none
   is merged into another's message. Any list that they come through has to be named. Whenever my
   message is merged with one under another name, the table gives my name too.
7. The order of the mailboxes never changes a count of senders or responses, whether it's a
   campaign's, the individual responses' or a question's.
8. My words are only ever shown under the question that I put them under.
9. With `--questions`, short answers never put me in a campaign, and the order in which I answer never
   changes which campaign I'm in.
10. With `--sign-offs`, my sign-off never changes which campaign I'm in, and never counts as an answer
    to a question. My prose is no part of a sign-off, so it may do both, and it's never shown as one.
11. Moving the letter's paragraph breaks is never reported as a change.

## Other rules
### Mail
- A message starts at a line with "From ", a sender and a timestamp, above a header field. If the
  timestamp is missing or unusual, the sender has to be an address, a dash or absent, and the header
  has to have a From field. Content-Length is ignored.
- Where a From line needs a From, Date, Subject or Message-ID field below it, the next message's fields
  don't count.
- A line that begins with "From " but starts no message, and has a From field below it before a blank
  line, gives its message the warning that another may start there.
- A line that begins with ">>From ", ">>>From " and so on loses one ">", as ">From " does.
- A section's HTML is read if it has no plain version. Where both are read, the HTML comes second. In
  comparing the two, every use of a word in the HTML counts, with its case and punctuation, and one use
  in the plain version covers them all.
- Attachments are named, and not read.

### Senders
- Addresses are compared in any case, and one that's taken from Reply-To is shown in lower case.
- A Reply-To that repeats the From address, or is a no-reply address, counts as none. So a copy in
  which a list replaced such a Reply-To has gained one.
- Of several addresses in Reply-To, only the first that isn't a named list is read.
- Names are compared with no white space at all, so "A. B. Lee" is "A.B. Lee". Accents count.
- The name in "ann@example.org (Ann Lee)" counts as a display name. So does all of a From field that
  can't be parsed.
- The parentheses before the "<" are themselves part of the name. So "Ann (work)" and "Ann (home)" are
  two names, and "(Ann)" isn't "Ann".
- A copy came through a named list if that's its From address, or any of the addresses in its Reply-To.
  Every other copy is direct.
- A copy that gained a Reply-To is shown with the From of a copy without one, and a copy that takes its
  direct copies' Reply-To is shown with their From. If those spell it in several ways, it's the one
  that sorts first.
- The name of a copy that takes a Reply-To counts toward the three with that Reply-To, and not without.
  But if three names at an address arrive with none, and a list's copy among them has no direct one,
  those copies' senders are all told apart by name, with or without the Reply-To that they take.

### Duplicates
- Two messages are the same if their senders and Message-IDs are. With no ID, the date, subject and
  paragraphs have to match, and such a copy may have gained a Reply-To too.
- A Message-ID with no angle brackets counts if it's one word with an @.
- Copies differ if their paragraphs do, either as they were sent or with their questions and sign-offs.
  Then there's a warning.
- The table has the author, date and subject of the first copy that was read, even if that has no name.
  Each other name gets one warning, with the From of the first copy that has it. A missing name gets none.
- Grouping goes by the earliest date, and by the order in the copy with the most paragraphs.
- In a merged message, the paragraphs that earlier copies lack come after theirs, in order. Its
  sign-offs and warnings are merged as its paragraphs are.

### Wording
- White space and Unicode normalization don't count as changes. Case and punctuation do.
- The place where a paragraph was added isn't reported.
- If a sender changes words where they also moved the breaks, one `edited` row has all the paragraphs
  that those breaks tie together, and marks just the changed words.
- A paragraph that's just "___" is never in a letter, so it's shown as each sender's addition.
- Subjects and lines quoted with ">" are shown, but play no part in grouping.

### Questions
- A question or a label is made of whole words, in one paragraph. So "q2.", "Q02.", "(Q2)" and "Q2.No"
  aren't labels, and don't warn.
- A paragraph's start is where the sender began it, after any ">" marks, and not where it was cut.
- A label is only right before its own question if that's the question that's found there, and not a
  longer one that begins with the same words.
- A label inside a paragraph warns even if that's quoted or ignored, but not if it's part of a question
  that was found. These warnings come in the order of their labels.
- A piece of a quoted paragraph keeps the marks that it has, and gains "> " if it doesn't begin with
  one. A piece of any other paragraph is never quoted, even if it begins with ">".
- A paragraph with only marks is kept if nothing is found in it.
- `--ignore` goes by the paragraphs as they were sent, and never removes just a piece.
- Where a section's HTML is read after a plain version that has words, it starts under no question.
- A byte-order mark at the top of the file of questions is skipped.

### Sign-offs
- A closing is at a paragraph's start as it was sent, so "Q2. Regards, Ann" has none. Nor does
  "Regards,Ann", since words end at white space.
- What follows a sign-off is read as if the sign-off weren't there.
- The "Dear" that makes prose is exactly that word, so "DEAR", "dear" and "Dear," don't.
- A postscript is a paragraph that begins with "PS", "PPS" or "Postscript", in any case, and with or
  without periods. But the paragraph after a closing that stands alone is the name, even "P.S. Jones",
  unless it's prose.
- A response has one `signed` row, even if it has several sign-offs, or its copies' sign-offs differ.
- `--ignore` removes a sign-off's paragraphs too, but only once sign-offs have been found. So an ignored
  closing still starts one, and ignored prose still ends one.

### Campaigns
- A letter is the wording that over half of a group of similar responses share, with one vote for
  each sender. Responses are similar if they have two thirds of their widely shared phrases in common.
- Where the most typical of those responses differs from the rest, the letter has a blank, or lacks the
  paragraph. If over half have just its words, the letter has all its paragraphs, wherever they put
  their breaks.
- A letter only has a paragraph, or a phrase of four words, twice if over half of those responses do.
- A letter needs ten words in a row. It also has to have two adjacent paragraphs of seven words or
  more, or be over half of most of those responses, or be three quarters of one in ten of them.
- A text that only shortens, combines or extends more popular letters isn't another campaign, unless
  it keeps no more than half of any of them, or is over four times as long. With ten new words or
  more, it also has to keep three quarters of one to stay in that campaign.
- A response joins the one letter that it matches best, if it has over half of that letter's words.
- With `--questions`, the rules above see only the long answers, in order of question.
- In the vote on the question of a paragraph of a letter's long answers, each sender has one vote for
  each long answer that they put it in. If they lack it, their closest edit of it counts.
- A paragraph of under ten words stays under the question that the most typical response has it under,
  if over half of the senders voted for that, even if another has as many votes or more.
- If that vote leaves a letter with a short answer, the answer stops counting, and everyone's letter is
  chosen again.
- A paragraph that's in a letter twice takes the two places with the most votes. Those may be under one
  question, if that's where people put it twice.
- "___" isn't a word in the length of an answer.
- In the vote on a letter's short answer, a sender counts for each paragraph that's there in any of
  their responses in the campaign, even in a long answer. A repeat needs a majority of its own.
- What's voted in stays even if it comes to ten words or more. Its order is that of the responses with
  the most of it, and if they differ, the one that the most senders used.
- The letter's paragraph under another question is `edited`, and not `added`, if it's like one that's
  missing there.

### Output
- Responses are listed by date, which is in UTC if it can be read. Ties go by author, then by text, and
  then by sign-off.
- The text format replaces control characters. The CSV puts a ' before anything that a spreadsheet
  would run as a formula, and begins with a byte-order mark.
