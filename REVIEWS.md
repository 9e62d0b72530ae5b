# Reviews

## 2027-01-08, at e4245b0

Four bugs, none of which loses words. I ran the built program on:
- Sign-offs together with questions, postscripts, quotations, cover notes, Outlook replies and `--ignore`.
- Odd HTML, MIME, charsets and headers, CRLF, byte-order marks, a file cut short and one given twice.
- 4,000 drawn consultations, each unsigned, signed at the end, and shuffled. None panicked, signing
  changed only the `signed` rows (warnings weren't compared), and the order changed no campaign's or
  question's count.
- Large input: a 60 MB attachment, 100,000 closings, 50,000 paragraphs in one response, a letter of
  9,000 words, 20,000 small campaigns, and 30,000 letters from one sender. Only the last took minutes.

The 29 examples and the ticket's 7 cases match. Below, ` / ` is a blank line and `\n` a line break.
LETTER is `I oppose the bypass because it would drain the last salt marsh on our coast. / Please spend
the money on trains and buses that everyone can afford.` The questions are "Do you support the bypass?"
and "What else should we consider?"

### Bugs, worst first

**1. Signing a cover note takes me out of my campaign, though the letter below has its own closing.**
- Input, with `--sign-offs --questions`: Bob, Cy and Dee send `LETTER / Q1. No. / Yours sincerely,\nX`.
  Ann sends the same, below `My response is below. / Kind regards,\nAnn`.
- Right: a campaign of 4, as there is if Ann leaves out `Kind regards,\nAnn`, or without `--questions`.
  The ticket says "My sign-off never changes which campaign I'm in". NOTES.md says that ten words or
  more between one closing's name and the next closing are in neither sign-off, and its open question
  only excepts a letter with no closing of its own.
- Seen: a campaign of 3. Ann is an individual response, with all of LETTER in her `signed` row, and no
  warning. The same happens with `--sign-offs` alone if, in place of `Q1. No.`, the letter has
  `> The scheme has no effect on wildlife. / That is untrue.` or `P.S. Save the newts.`

**2. A short address counts as an answer, if a signed footer or message follows it.**
- Input, with `--sign-offs --questions`: `Q1. No. / Q2. / Kind regards, / Ann Lee / 1 High Street /
  CAUTION: This email came from outside the ministry. Do not click links or open attachments unless you
  know the sender. / Regards, IT Helpdesk`. The last two paragraphs are in the `--ignore` file.
- Right: `signed  Kind regards, Ann Lee 1 High Street`, and nobody answered question 2. The ticket says
  "My sign-off never counts as an answer to a question". README.md's limit only excepts an address of
  ten words or more. This follows NOTES.md's rule for two closings, so that rule breaks its rule 17.
- Seen: `added  [Q2] 1 High Street`, and question 2 has 1 sender. The address is also `added` under
  question 2 if Ann's reply has the ministry's signed invitation below it, after Outlook's
  `-----Original Message-----`, with no `--ignore`.

**3. Many letters from one sender take minutes, once four other people use the same stock phrases.**
- Input, with no options: N messages with different Message-IDs, all from `Save the Marsh
  <action@marsh.example>`, as from a site that gives no names in its headers. Each is `OPENING / LETTER /
  THANKS / Person 1`, with its own number. Four other people send `OPENING / View 1.` or `THANKS /
  View 2.`, two of each. OPENING is "I am writing to respond to the consultation on the proposed
  bypass." THANKS is "Thank you for taking the time to read my views on this."
- Right: a few seconds. Without those four people, 20,000 take 0.8 s. It's neither of the two slow
  kinds of mail that README.md lists.
- Seen: 16 s for 10,000, 64 s for 20,000 and 152 s for 30,000. With a letter of about 180 words and
  15 other people, 20,000 took 120 s.

**4. The blank lines in HTML's `<pre>` are lost, so a sign-off there counts as an answer.**
- Input, with `--sign-offs --questions`: a `text/html` message that's `<pre>What else should we
  consider? / Kind regards,\nEve</pre>`, as a web form may send.
- Right: `empty` and `signed`, as for plain text, since the closing begins a paragraph wherever that
  HTML is shown. No limit mentions `<pre>`.
- Seen: `added  [Q2] Kind regards, Eve`, question 2 has 1 sender, and there's no warning. All of a
  `<pre>` is one paragraph, so a `Q2.` that begins a later paragraph only warns, and its answer stays
  under question 1.

### Known gaps that could hurt, for the owner to decide

README.md or NOTES.md names each of these, and I saw each. None gives a warning unless it says so.

With `--sign-offs`:
- **People's views end up in `signed`.** `LETTER / Regards,\nAnn / Actually I support the bypass.` is
  `unchanged`. `Best wishes for the new year. / LETTER / Ann` is `empty`, and in no campaign. So is
  `Kind regards,\nAnn / LETTER`. `Q1. / Sincerely hope you drop it.` answers no question. An analyst
  who skips the `signed` rows misses all of these. This is NOTES.md's open question.
- **Some postscripts do too:** one right below a closing with no name, and those that begin `P.S.—I`,
  `PS:I`, `PS– I` or `PS… I`. NOTES.md reads as if the last four were postscripts.
- **An address can make a campaign.** Three colleagues with opposed views each close twice, with their
  firm's 14-word address between. That address is the letter of a campaign of 3, against the ticket's
  first "must hold".
- **A sign-off can count as an answer:** `Kind regards.\nAnn`, with a period, or a later line `PS Marsh Ltd`.

With or without it:
- **Words that are only in the HTML are lost.** If the plain version is LETTER, and the HTML adds "My
  house floods.", the response is `unchanged`. That goes against SPEC.md's "No sender's own wording is
  discarded".
- Three replies that quote one text in a `<blockquote>` make a campaign, whatever they say of it.
- Someone who changes "oppose" to "support" counts toward the campaign. The edit is shown.
- A couple at one address count as one sender, which can hide a campaign of three. So do all who write
  through a site with one address and one name, and their letter is then printed in full each time.
- A message that also came through an unnamed list that rewrites From counts twice.
- A question that lacks its "?" isn't found, so its answer goes under the question before.
- Three identical letters in Chinese aren't a campaign.
- `From noon Mon Jan 4 12:00 2027\nSubject: road closed` in a body splits the message. `From root Mon
  Jan 4 10:00:00 2027\nTo: a@b` doesn't start one, so its words go to the sender above. Nor does `From
  bob at example.org …`, though that warns.

## 2027-01-08, a second review, at 91cae6d

Five more bugs, of which the first loses words. The code is as in the review above, so its four still
stand. LETTER, ` / ` and `\n` mean the same here. I left sign-offs aside, and ran the built program on:
- Copies that differ, named lists together with Reply-To, and odd From fields and dates.
- Two letters with their paragraph breaks at every choice of sentence ends, and double-spaced mail.
- Campaigns that share an opening or a footer, ties, and letters with personal details or stories.
- Nested MIME, formulas in the CSV, a link, a folder, an empty file, a full disk, and its own output.
- 1,500 drawn consultations with known letters, in which people added, edited, moved and repeated
  paragraphs. Each letter's paragraphs and count were right, and nobody's own words were lost.
- Large input: 50,000 names or copies with one Message-ID, 60,000 individual responses, a letter of
  30,000 words, and 5,000 senders who each edit 30 answers. The last was slowest, at 22 s.

### Bugs, worst first

**1. A repeated paragraph is lost if a copy that was cut short is read first.**
- Input, with no options: `cut.mbox full.mbox`. full.mbox has Ann's `Do you support the bypass? / No. /
  Do you support a toll? / No. / Do you support more trains? / Yes.`, with a Message-ID. cut.mbox is
  the same file, cut after the first `No.`
- Right: all six paragraphs, as `full.mbox cut.mbox` gives. SPEC.md says that no sender's own wording is
  discarded, and NOTES.md says "If copies differ, all their paragraphs are kept". README.md lists
  "Merging keeps every copy's paragraphs" as proved.
- Seen: five rows. Her `No.` to the toll is gone, so the table reads `Do you support a toll? / Do you
  support more trains? / Yes.` The only warning is "Its copies differ, so the paragraphs of them all
  are used".

**2. A named list can still make one person count as two or three, and so make a campaign.**
- Input A, with `--list-address list@ministry.example`: Bob sends LETTER. Ann sends it twice, with two
  Message-IDs, each from `ann@example.org` with `Reply-To: home@example.org`. Her first message also
  comes through the list, which keeps From and replaces Reply-To with its own address.
- Input B, with both lists named: one message of LETTER comes directly from `Ann Lee <ann@example.org>`,
  and also as `"Ann Lee" (via roads Mailing List) <roads@ministry.example>` and the same for `rail`.
  Both lists put `ann@example.org` in Reply-To, and keep the Message-ID.
- Right: no campaign. A has 2 senders, as it does without the list's copy. B has 1, as it does with
  `Ann Lee via roads`. NOTES.md's rule 9 says "My message counts once, and I count once, whichever of
  the named lists it came through", and every copy here has her address, as that rule asks. Both cases
  follow README.md's detailed rules for senders, so those rules break rule 9. No limit admits either.
- Seen: a campaign of 3 senders in each, with no warning. In B it's made of a single message.

**3. Someone who only moves a paragraph break is said to have cut, added or omitted words.**
- Input, with no options: three people send LETTER with `The otters would die. Our homes would flood.`
  as a middle paragraph. Ann sends the same words in the same order, with her only break after `die.`
- Right: `unchanged`. NOTES.md says "Moving the letter's paragraph breaks isn't reported".
- Seen: `omitted  paragraph 2`, and two `edited` rows that give `{+The otters would die.+}` and
  `{+Our homes would flood.+}` as her own. For one letter of six paragraphs, 64 of the 128 ways to put
  breaks between its greeting and sentences gave false rows.
- Also: if the letter has `Save the marsh.` as a paragraph after each of LETTER's two, and a sender
  joins the first of those to the paragraph above, they get `edited  … {+Save the marsh.+}`, and a
  `rearranged` row that's just `…`.

**4. Strangers' mail hides a campaign, if they have the same footer as one of its senders.**
- Input, with no options: Ann, Bob and Cy send LETTER, and Ann's ends with ` / FOOTER`. Two others send
  `Build it. / FOOTER` and `Try a tunnel. / FOOTER`. FOOTER is "This email and any files sent with it
  are confidential and meant only for the person to whom they are addressed."
- Right: a campaign of 3, as there is without those two. Three people sent the letter word for word,
  and README.md says that three make a campaign. This follows NOTES.md's rule for similar responses,
  but the limit on footers only says that they can make or join campaigns.
- Seen: no campaign, 5 individual responses, and no warning.

**5. Different addresses count as one sender, if their names match up to an unquoted semicolon.**
- Input, with no options: LETTER from `Lee; Ann <ann@a.example>`, `Lee; Bob <bob@b.example>` and
  `Lee; Cy <cy@c.example>`. That's malformed, but a web form that doesn't quote names may send it.
- Right: a campaign of 3, as there is with an unquoted comma. README.md says "A sender is a From
  address", and NOTES.md takes all of a From field that can't be parsed for the name.
- Seen: no campaign, and 1 sender with 3 individual responses, with no warning.

### More gaps that could hurt, for the owner to decide

I saw each of these, and none gives a warning. These follow rules in README.md or NOTES.md:
- **Opposed campaigns can be counted as one.** 45 people send a stock opening of 37 words with LETTER,
  and 45 send it with a letter for the road. If 50 more send only the opening, there's one campaign of
  140. With nobody sending the opening alone, the two letters are two campaigns.
- **A large campaign can be missed.** 100 people send LETTER as one paragraph, and 95 add 40 words of
  their own: all are individual responses. So are 50 who send a one-sentence letter in which their town
  and street leave no ten words in a row.
- **A question's number counts as an answer.** With `--questions`, `1. Do you support the bypass? /
  2. What else should we consider? / Trains.` answers question 1 with `2.`, and counts toward it.
- A name after the address, as in `Save the Marsh <action@marsh.example> (Ann Lee)`, isn't read. Three
  such people are one sender. If the site uses one Message-ID, two of their names are nowhere in the table.
- An invisible character changes a word. A zero-width space gives an `edited` or `added` row with nothing
  to see. U+FEFF before a quoted question hides it, so the answer below it isn't counted.

Neither file mentions these:
- In a message that's only HTML, a link's address and an image's `alt` text are dropped, so "My evidence
  is here." has no evidence. `10<sup>6</sup>` reads `106`, and a ticked "Yes" box beside "No" reads `Yes No`.
- Of two plain parts in one `multipart/alternative`, such as English and Welsh, only the last is read.
  Text below the last MIME boundary isn't read either.
