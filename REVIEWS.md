# Reviews

## 2027-01-08, at e4245b0

Four bugs, none of which loses words. I ran the built program on:
- Sign-offs together with questions, postscripts, quotations, cover notes, Outlook replies and `--ignore`.
- Odd HTML, MIME, charsets and headers, CRLF, byte-order marks, a file cut short and one given twice.
- 4,000 drawn consultations, each unsigned, signed at the end, and shuffled. None panicked, signing
  changed only the `signed` rows (warnings weren't compared), and the order changed no campaign's or
  question's count.
- Large input: a 60 MB attachment, 100,000 closings, 50,000 paragraphs in one response, a letter of
  9,000 words, 20,000 small campaigns, and 30,000 letters from one sender. Only the last took minutes.

The 29 examples and the ticket's 7 cases match. Below, ` / ` is a blank line and `\n` a line break.
LETTER is `I oppose the bypass because it would drain the last salt marsh on our coast. / Please spend
the money on trains and buses that everyone can afford.` The questions are "Do you support the bypass?"
and "What else should we consider?"

### Bugs, worst first

**1. Signing a cover note takes me out of my campaign, though the letter below has its own closing.**
- Input, with `--sign-offs --questions`: Bob, Cy and Dee send `LETTER / Q1. No. / Yours sincerely,\nX`.
  Ann sends the same, below `My response is below. / Kind regards,\nAnn`.
- Right: a campaign of 4, as there is if Ann leaves out `Kind regards,\nAnn`, or without `--questions`.
  The ticket says "My sign-off never changes which campaign I'm in". NOTES.md says that ten words or
  more between one closing's name and the next closing are in neither sign-off, and its open question
  only excepts a letter with no closing of its own.
- Seen: a campaign of 3. Ann is an individual response, with all of LETTER in her `signed` row, and no
  warning. The same happens with `--sign-offs` alone if, in place of `Q1. No.`, the letter has
  `> The scheme has no effect on wildlife. / That is untrue.` or `P.S. Save the newts.`

**2. A short address counts as an answer, if a signed footer or message follows it.**
- Input, with `--sign-offs --questions`: `Q1. No. / Q2. / Kind regards, / Ann Lee / 1 High Street /
  CAUTION: This email came from outside the ministry. Do not click links or open attachments unless you
  know the sender. / Regards, IT Helpdesk`. The last two paragraphs are in the `--ignore` file.
- Right: `signed  Kind regards, Ann Lee 1 High Street`, and nobody answered question 2. The ticket says
  "My sign-off never counts as an answer to a question". README.md's limit only excepts an address of
  ten words or more. This follows NOTES.md's rule for two closings, so that rule breaks its rule 17.
- Seen: `added  [Q2] 1 High Street`, and question 2 has 1 sender. The address is also `added` under
  question 2 if Ann's reply has the ministry's signed invitation below it, after Outlook's
  `-----Original Message-----`, with no `--ignore`.

**3. Many letters from one sender take minutes, once four other people use the same stock phrases.**
- Input, with no options: N messages with different Message-IDs, all from `Save the Marsh
  <action@marsh.example>`, as from a site that gives no names in its headers. Each is `OPENING / LETTER /
  THANKS / Person 1`, with its own number. Four other people send `OPENING / View 1.` or `THANKS /
  View 2.`, two of each. OPENING is "I am writing to respond to the consultation on the proposed
  bypass." THANKS is "Thank you for taking the time to read my views on this."
- Right: a few seconds. Without those four people, 20,000 take 0.8 s. It's neither of the two slow
  kinds of mail that README.md lists.
- Seen: 16 s for 10,000, 64 s for 20,000 and 152 s for 30,000. With a letter of about 180 words and
  15 other people, 20,000 took 120 s.

**4. The blank lines in HTML's `<pre>` are lost, so a sign-off there counts as an answer.**
- Input, with `--sign-offs --questions`: a `text/html` message that's `<pre>What else should we
  consider? / Kind regards,\nEve</pre>`, as a web form may send.
- Right: `empty` and `signed`, as for plain text, since the closing begins a paragraph wherever that
  HTML is shown. No limit mentions `<pre>`.
- Seen: `added  [Q2] Kind regards, Eve`, question 2 has 1 sender, and there's no warning. All of a
  `<pre>` is one paragraph, so a `Q2.` that begins a later paragraph only warns, and its answer stays
  under question 1.

### Known gaps that could hurt, for the owner to decide

README.md or NOTES.md names each of these, and I saw each. None gives a warning unless it says so.

With `--sign-offs`:
- **People's views end up in `signed`.** `LETTER / Regards,\nAnn / Actually I support the bypass.` is
  `unchanged`. `Best wishes for the new year. / LETTER / Ann` is `empty`, and in no campaign. So is
  `Kind regards,\nAnn / LETTER`. `Q1. / Sincerely hope you drop it.` answers no question. An analyst
  who skips the `signed` rows misses all of these. This is NOTES.md's open question.
- **Some postscripts do too:** one right below a closing with no name, and those that begin `P.S.—I`,
  `PS:I`, `PS– I` or `PS… I`. NOTES.md reads as if the last four were postscripts.
- **An address can make a campaign.** Three colleagues with opposed views each close twice, with their
  firm's 14-word address between. That address is the letter of a campaign of 3, against the ticket's
  first "must hold".
- **A sign-off can count as an answer:** `Kind regards.\nAnn`, with a period, or a later line `PS Marsh Ltd`.

With or without it:
- **Words that are only in the HTML are lost.** If the plain version is LETTER, and the HTML adds "My
  house floods.", the response is `unchanged`. That goes against SPEC.md's "No sender's own wording is
  discarded".
- Three replies that quote one text in a `<blockquote>` make a campaign, whatever they say of it.
- Someone who changes "oppose" to "support" counts toward the campaign. The edit is shown.
- A couple at one address count as one sender, which can hide a campaign of three. So do all who write
  through a site with one address and one name, and their letter is then printed in full each time.
- A message that also came through an unnamed list that rewrites From counts twice.
- A question that lacks its "?" isn't found, so its answer goes under the question before.
- Three identical letters in Chinese aren't a campaign.
- `From noon Mon Jan 4 12:00 2027\nSubject: road closed` in a body splits the message. `From root Mon
  Jan 4 10:00:00 2027\nTo: a@b` doesn't start one, so its words go to the sender above. Nor does `From
  bob at example.org …`, though that warns.
