# mailsort

A public consultation draws thousands of emails, and many of them are copies of the same few texts.
mailsort reads that mail from mbox files, and prints a table for the analysts. The table gives each
shared text once, with how many people sent it and everything that each of them added or changed.

It uses these words:
- A *response* is one email to the consultation. If it's found more than once, as in two mailboxes, its
  *copies* are merged, and it counts once.
- A *sender* is the person who sent a response. One sender may send several.
- A *letter* is a text that several senders copied, perhaps with changes of their own. mailsort
  discovers the letters, so you don't have to supply them.
- A *campaign* is a letter together with the responses that were copied from it. By default, it takes
  three senders to make one. A response that's in no campaign is an *individual response*.

## Running it

Build the program, and give it your mailboxes. These commands use the two in examples/:

    stet build -o tmp/mailsort
    tmp/mailsort examples/consultation.mbox examples/minister.mbox

It prints this table:

```text
Campaign    Senders  Responses  Letter
1                 3          3  Dear Minister, I oppose the new road because it…
individual        1          1

=== Campaign 1: 3 senders ===
  1.         Dear Minister,
  2.         I oppose the new road because it would drain the last salt marsh on
             our coast.
  3.         Please spend the money on trains and buses that everyone can
             afford.

Ann Lee <ann@example.org> | 2027-01-04T10:00:00Z | Save the marsh | examples/consultation.mbox:1, examples/minister.mbox:1
  unchanged

Renée Roy <renee@example.org> | 2027-01-05T08:30:00Z | Save the marsh | examples/consultation.mbox:14
  added      From 9:00 on 4 January 2027 the survey works have cut off my café.

Bob Tan <bob@example.org> | 2027-01-07T12:00:00Z | Save the marsh | examples/minister.mbox:15
  edited     Please spend the money on [-trains-] {+ferries+} and buses that
             everyone …

=== Individual responses: 1 sender ===

Dee Cole <dee@example.org> | 2027-01-06T17:45:00Z | Lorries | examples/consultation.mbox:34
  added      From dawn to dusk the lorries shake my house. Build the road.
```

Three people sent the letter. Ann left it as it was, and she counts once though her response is in both
mailboxes. Renée added a paragraph, and Bob changed "trains" to "ferries". Dee wrote her own response.

A summary goes to standard error. Here it's `mailsort: 5 read, 1 merged as duplicates, 0 with warnings`.
To open the table in a spreadsheet, save it as CSV:

    tmp/mailsort --format csv examples/*.mbox > tmp/table.csv

## How far you can rely on it

These things are proved, one stage of the program at a time:
- Splitting a mailbox keeps every line that it doesn't take for the start of a message. A sentence that
  begins with "From" is never taken for one if any word after its second begins with a lower-case a to z.
- Copies with the same sender and Message-ID count once, and merging them loses no paragraph.
- Each response is in the table exactly once, and each sender counts once in a campaign.
- A letter has no word that only one sender wrote.
- Every paragraph is reported, unless it's word for word the letter's, or an option of yours leaves it
  out. Someone who only moves the letter's paragraph breaks is shown as having changed nothing.
- The order of the mailboxes never changes a campaign's or a question's count of senders or responses.

These things are only tested:
- Decoding each message, and reading its names and addresses. The proofs don't cover words that this
  misses.
- Discovering the letters, and choosing which campaign each response is in.
- Recognizing your questions and people's sign-offs, with the options below.
- Passing each stage's result on to the next.

Some mail is known to be misread. Before you publish a count, read the [limits](#limits), which begin with
those that can hide someone's words or change a count. [What's proved](#whats-proved) and
[what's only tested](#whats-only-tested) are given in full after them.

## Options

| Argument | Meaning |
|-|-|
| `MBOX...` | These are the mailboxes. Use `-` for standard input. |
| `--format text\|csv` | The table is text by default, and `csv` is for a spreadsheet. |
| `--min-senders N` | This is how many senders it takes to make a campaign. The default is 3. |
| `--ignore FILE` | The file has paragraphs to leave out everywhere, with blank lines between them. Use it if your mail server adds a banner or a footer, which could pass for part of a letter. |
| `--list-address ADDRESS` | This names one of your own distribution lists, in any case. Give it once for each list, so that people who come through them aren't counted twice. |
| `--questions FILE` | The file has your own questions, with blank lines between them, to sort the answers by. They're numbered from 1. |
| `--sign-offs` | This shows each closing, such as "Kind regards", with its name and address, in a row of its own, and not as an addition or an answer. |

It exits with 2 for a wrong argument, a file that can't be read as a mailbox, or a file of questions
that's unreadable, has none or repeats one. It exits with 3 if the table couldn't be written, or
quietly with 141 if that's because a pipe was closed. A damaged message only gets a warning in the
table.

## The table

Campaigns come first, by their number of senders, and then the individual responses in full. Each
response has its sender, date and subject, the file and line of each copy, and one or more rows:

| Kind | What the row gives |
|-|-|
| `added` | A paragraph of the sender's own. |
| `edited` | A change to the letter, as in `money on [-trains-] {+ferries+} and buses`. The CSV also has the whole paragraph as it was written. |
| `omitted` | The number of a paragraph of the letter that the sender left out. |
| `rearranged` | They moved, repeated or swapped some of the letter's paragraphs, such as a "Yes" and a "No". It gives every difference from the letter, including those in their other rows. |
| `unchanged`, `empty` | Nothing: they sent just the letter, or no text at all, apart from any `signed` row. |
| `signed` | With `--sign-offs`, their sign-off, with its paragraphs joined by spaces. |
| `warning` | A reason to open the original, such as an attachment, a damaged encoding, struck-out words, a copy under another name, a line that may start another message or a label inside a paragraph. |

In the CSV, a campaign's text and counts are in its `letter` row. `___` in a letter is a *blank*,
where senders wrote different things, such as their names. NOTES.md has the rules for grouping.

Moving the letter's paragraph breaks, or leaving a blank empty, isn't a change. A response with just the
letter's words in order, under each question, is `unchanged`. If it also has separate paragraphs of its
own, those are its only changes.

## Sorting by question

With `--questions`, a question is found wherever a paragraph has it word for word, even across the
">" marks of quoted lines. A label is `Q2` or `Question 2` ending in ".", ":" or ")", for a number in
the file. It's found at a paragraph's start or right before its own question. A bare `2.` or `2)` is a
label too, but only if it starts a paragraph and its own question comes next in that paragraph. Anywhere
else it's the sender's word, and never warns. Of two that overlap, the earlier wins, and then the longer.

What's found is left out, and cuts its paragraph. The words after it are under that question until
another is found, and those before the first are under none. The pieces of a quoted paragraph stay
quoted, and those with only marks go. A paragraph that `--ignore` removes still starts its questions.
Senders and duplicates are as without the option, and if copies differ, each paragraph keeps the
question that it had in its own copy.

An *answer* is all the unquoted words that a response or a letter has under one question, or under
none. It's *short* if it has fewer than ten.

Short answers play no part in finding letters or in who joins them, even if they're identical. A
response joins a letter if its long answers have over half of the words of the letter's long answers,
under any question or none. Shared questions can't make a campaign either. Short answers are still
shown, compared with the letter and counted for their questions.

Each paragraph of a letter's long answers is under the question where most of its senders put it. A tie
goes to none, or else to the lowest, with one exception that NOTES.md gives. Where its answer would be
short or missing, it has just the paragraphs that over half of its senders put there word for word,
with each sender counted once. Its paragraphs go by question, with none first, and are numbered in that
order.

The order in which people answer makes no difference. A response is compared with its letter one
question at a time. `unchanged` and `empty` describe the whole response, and someone who sends only
the questions is `empty`.

- A response's rows go by question, with none first and warnings last.
- In the text, a row or a letter's paragraph that's under a question begins `[Q2] `. A second overview
  counts the senders and responses that have unquoted words under each question.
- The CSV has those counts in a `question` row for each, with the campaign `all`, and a last column,
  `question`. A letter has a row for each run of paragraphs under one question, and only the first has
  its counts.

## Sign-offs

With `--sign-offs`, a *sign-off* is a closing with the name and any address after it, in the same
paragraph or in the ones that follow. A *closing* begins an unquoted paragraph. It's "Yours sincerely",
"Yours faithfully", "Yours truly", "Kind regards", "Best regards", "Best wishes", "Regards" or
"Sincerely", as whole words in any case, with or without a comma.

*Prose* starts no sign-off, and ends any above it. A paragraph is prose if:
- its first word is "Dear", or
- after any closing, ten or more of its words begin with a letter from a to z, in lower case, or
- three or more do, and it ends in ".", "!" or "?".

Only its words before any question or label are judged. Anything else may be a name or an address. So
a sign-off runs to the end of the text, or to prose, a quoted paragraph, a postscript, or one of your
questions or labels. NOTES.md has the details.

A sign-off plays no part in finding letters or in who joins them, and isn't compared with the letter.
It's under no question, and isn't an answer. Its `signed` row comes after the response's other rows,
and before its warnings. Senders and duplicates are as without the option.

## Who counts as a sender

A *named list* is one that you give with `--list-address`. Those are dealt with first. A Reply-To that's a
named list counts as none. A message from a named list, with a Reply-To that counts, is read as if it came
from that address with no Reply-To, and its name loses its last " via " or " (via ", and what follows. So
`Ann Lee via Consult <list@ministry.example>` is shown as `Ann Lee <ann@example.org>`.

A list may have replaced the sender's own Reply-To. So a copy that came through a named list, by From or
Reply-To, and is left with no Reply-To, takes that of the message's direct copies, if they all have the
same one. Those are the copies with its From address, name and Message-ID that came through no named list.

A sender is a From address, with its Reply-To if there is one. If that comes with three or more
different names, over all the mailboxes of the run, it's shared: each name is a sender of its own,
and its nameless messages are together one more. This goes for duplicates, discovery and counts
alike. A missing name doesn't count toward the three, and `--min-senders` doesn't change it.

With one or two names it stays one sender, since people spell their own name in more than one way.
But a no-reply or missing address with no personal Reply-To is always told apart by name.

A name is the decoded display name in From, with any words in parentheses before the `<`. Case, white
space and enclosing quotes make no difference.

A distribution list may add a Reply-To to a copy. So messages with the same From address, name and
Message-ID, of which some have no Reply-To and the rest all have the same one, are one message. Its
sender is that of a copy with no Reply-To, and its name counts toward the three both with that
Reply-To and without. If they have two or more different Reply-To addresses, they stay apart, since a
site may use one ID for everyone.

## Limits

### Words that can be lost or hidden

**Splitting a mailbox**
- An unescaped line that has a separator's form still splits a message, and is lost. "From noon Mon
  Jan 4 12:00 2027" does if it's right above something like a header field, with "From:", "Date:",
  "Subject:" or "Message-ID:" starting a line before the next blank one. With an address or a dash for
  "noon", a URL below it is enough. "From ann@example.org AND FAMILY" above "From: Ann" splits too.

**HTML and MIME**
- If half or more of the words of a section's HTML are also in its plain version, just the plain version
  is read. Anything that's only in the HTML is then missed, with no warning. Otherwise both are read,
  and what they share is shown twice, even in a letter. "Please view this as HTML." is shown as the
  sender's words, or may become part of a letter, unless `--ignore` takes it out.
- In HTML, a link's address and an image's `alt` text are dropped. `10<sup>6</sup>` reads "106", and a
  ticked "Yes" box beside "No" reads "Yes No".
- Of two plain parts in one `multipart/alternative`, such as English and Welsh, only the last is read.
  Text below the last MIME boundary isn't read either.

**Sign-offs**
- Below a closing, whatever isn't prose is taken for a name or an address, and only shown in the
  `signed` row. That includes a short view such as "No." or "I support it.", one in capitals or in
  another alphabet, and one of under ten lower-case words that ends in a quotation mark or in nothing.
  A letter below a cover note loses any such heading or greeting, as in "To the Minister".
- A postscript that isn't prose is only shown in the `signed` row too, if it's in the same paragraph as
  the name, is right below a closing with no name, or begins like "P.S.—I" or "PS:I".

### Counts that can be wrong

**Splitting a mailbox**
- "From bob at example.org Mon Jan 4 10:00:00 2027", as in a list's archive, only gives a warning, so
  Bob isn't counted.
- A real message whose separator has no address or dash, and whose header has no From, Date, Subject or
  Message-ID field, is read as more of the message above, with no warning. At the top of a file, it makes
  the file be refused.

**Senders**
- Namesakes at a shared address count as one, and one person who uses three names counts as three.
- A couple at one address count as one sender, which can hide a campaign of three. So do all who write
  through a site with one address and one name, and their letter may then be printed in full each time.
- A name after the address, as in `Save the Marsh <action@marsh.example> (Ann Lee)`, isn't read. Three
  such people are one sender, and if the site uses one Message-ID, two of their names aren't in the table.
- Different addresses count as one sender if their names match up to an unquoted semicolon, as in
  `Lee; Ann <ann@a.example>` and `Lee; Bob <bob@b.example>`.
- If just two people use a site with one address and one Message-ID, their messages are merged under
  the first one's name, and a warning gives the other's.

**Distribution lists**
- A list that isn't named can change the counts. If it rewrites From, a message that also came
  directly counts twice. If it adds a Reply-To to just one of someone's messages, they're two senders.
  If three people at one address come through it, and two also come directly, those two count as one.
- A named list's copy still counts twice if the list rewrote From, and its Reply-To isn't the
  original From address or is no-reply. That happens if a site sent Ann's message with her address in
  Reply-To, or if a second list replaced it.
- If a message came only through a list that replaced its Reply-To, that's lost, with no warning. Its
  writer is then two senders if another of their messages has the Reply-To. The same goes if the list
  changed the name in any other way than by a "via". Three people who share an address and a Reply-To
  may count as two if one came only that way, and another only directly.

**Campaigns**
- Someone who reverses a letter's meaning stays in its campaign, with the change shown.
- A shared footer or questionnaire may pass for a letter, and a long footer can join short letters
  into one campaign. `--ignore` takes out a footer, and `--questions` your own questionnaire.
- A footer can also hide a small campaign, if one of its senders has the same footer as two strangers.
- Opposed campaigns that share a long stock opening may be counted as one, if more people send just that
  opening than send either letter.
- A letter of one paragraph is missed if nearly everyone adds a longer story. So is one whose blanks
  leave no ten words in a row. Their senders are listed as individual responses.
- With `--questions`, a campaign whose answers are all short is listed as individual responses.
- Letters in languages without spaces, such as Chinese, may not be discovered. They're then listed
  as individual responses.

**Questions**
- A reworded question isn't found, even if only its case or punctuation differs. It and its answer
  stay under the question before, with no warning.
- A label inside a paragraph only warns, even at the start of a line. It and the words after it stay
  under the question before.
- A question's number still counts as an answer to the question before, with no warning, if it's in a
  paragraph of its own, is inside a paragraph, even at the start of a line, or is written "2", "2:" or
  "(2)". A number that's given without its question, as in "2. Trains.", starts no question.
- Someone who repeats a question word for word in passing starts that question too.
- An invisible character changes a word. A zero-width space gives an `edited` or `added` row with nothing
  to see, and U+FEFF before a quoted question hides it, so the answer below isn't counted for it.

**Sign-offs**
- Without `--sign-offs`, a sign-off falls under the last question, and counts as an answer to it.
- Closings that aren't listed above, such as "Cheers" or "Kind regards." with a period, and those inside
  a paragraph, even at the start of a line, are read as they are without `--sign-offs`.
- A name or an address that reads as prose is the sender's own words, as is all that follows it, and
  can count as an answer or toward a campaign. "Chair of the friends of Eastwick." does. So does a
  closing with prose in its own paragraph, such as a postscript or a disclaimer, and a later line of a
  sign-off that begins like a postscript, as in "PS Marsh Ltd".

**HTML**
- Words that are struck out in HTML are read like the rest, with a warning. An HTML blockquote isn't
  taken as a quotation, so three replies that quote the invitation that way make a campaign.
- All of an HTML `<pre>` is one paragraph. So a sign-off in it may count as an answer, and a label that
  begins one of its later paragraphs only warns.

**The summary**
- The summary's number of responses with warnings can depend on the order of the mailboxes. If one
  copy has a name and another has none, that name is the author if it's read first, or else a warning.

### Other limits

**What's shown as the letter's, and what as the sender's**
- A letter is read from its most typical response. If five people each drop a different paragraph, one
  of those is shown as an addition by the other four.
- If most of a letter's senders change it, and they don't agree on its breaks, it may lack a paragraph of
  one word or a refrain. With `--questions`, so may a short answer that they break differently. Those
  words are then shown as each sender's own.
- Some of those whose wording made a letter may join another that they match better. So it can have a
  paragraph that only one of its remaining senders wrote.
- A "Yes." or "No." inside a letter's long answer doesn't need a majority. So if senders pick one
  above each of a campaign's long texts, the letter may have the minority's word, both or neither. Each
  sender's rows are still right.
- If someone both moves a break and changes the words right beside it, or in a paragraph of a few words
  that they joined to another, some of the letter's words there may be shown as theirs.
- If two copies of a message break its paragraphs differently, both versions are kept, so the second is
  shown as the sender's own, with the warning that the copies differ.

**Speed**
- Three odd kinds of mail take time that grows with the square of their number. 8,000 different
  messages with one sender and Message-ID took 6 seconds, and 20,000 that were each a different mix
  of 300 stock phrases took 15. 20,000 letters from one sender took one to two minutes, once a few
  other people had used the same stock phrases.

## What's proved

Each proof covers one stage, for any input on which that stage finishes. Decoding a message isn't
proved, so nothing below covers words that decoding misses, such as those that are only in the HTML.
Nor is it proved that each stage's result is passed on to the next.

**Splitting a mailbox,** where a line is judged without any byte-order marks before it
- A line such as `From ann@example.org Mon Jan 4 10:00:00 2027` above a header field always starts a
  message. With a name such as `root` for the address, it does if a From, Date, Subject or Message-ID
  field comes before the next blank line or From line. Its variants, with a time zone or no
  timestamp, are only tested.
- A line can only start a message if it begins with "From ", it's above a header field, and none of
  its words after the second begins with a letter from a to z. A second word has to be an address or
  a dash, unless the line has a month and a time, and one of those four fields below it, before the
  next blank line.
- Every other line is in the message above it, once and in its place, and loses only the ">" that
  escapes a From. Blank lines above the first message are skipped, and a file is only refused if it
  has text there.

**Paragraphs**
- Cutting a decoded text into paragraphs loses, adds and moves no word. Normalizing it and finding
  each line's words are left to the unicode library. Where paragraphs end is only tested.
- `--ignore` only removes paragraphs that match word for word.

**Questions**
- Cutting a paragraph at its questions loses, adds and moves no word. What's taken for a question or a
  label is word for word that question or one of its labels, apart from any ">" in a quoted paragraph.
- Only those, ignored paragraphs and quoted pieces with only marks are left out, and only sign-offs are
  set apart. Every other piece is kept under the last question that was taken before it in its copy, or
  under none if the text started over in HTML since. Those under one question stay in order. That each
  question and label is found where it should be is only tested, and so are the warnings about labels.
- Taking out the questions changes neither a copy's sender nor what its duplicates are known by.
- The order of the mailboxes never changes a question's count of senders or responses. That those
  agree with the rows is only tested.

**Sign-offs,** where recognizing a closing, prose, a postscript or a question is only tested
- Prose is never taken for a sign-off.
- Every other closing starts a sign-off, and nothing else does.
- A sign-off takes in everything up to prose, a quoted paragraph, a postscript, a question, a label or
  a fresh start in HTML, and never runs on into one. But a postscript right below a closing with no name
  is taken for the name, unless it's prose.
- What's taken for a sign-off is left out of grouping and of the counts of answers. Unless it's ignored,
  it's given in a `signed` row, under no question, even if copies are merged.
- Sign-offs change neither who sent a message nor which messages are duplicates.
- It isn't proved that signing never changes your campaign, or never counts as an answer. That's only
  tested, and it can fail if your name or address reads as prose (see the limits).

**Senders and duplicates,** given each copy's decoded address, name and ID
- A copy that gained a Reply-To, by the rule above, is merged with a copy without it. A sender that
  came with three or more names is split by name, and one with fewer is left as it is.
- Copies with the same sender and Message-ID count once, whichever mailboxes they're in. So do a
  sender's identical copies with no ID. Different senders' messages each have a response of their own.
- One name at one address and Reply-To is one sender, leaving out copies that gained their Reply-To.
  Three names there are three senders, unless two of them gained it (see the limits).
- Merging keeps every copy's warnings, and gives its file and line exactly once. A response has each
  paragraph, under each question, as often as the one of its own copies that has it most. No paragraph
  of a sign-off is lost either, even a repeated one. Their order is only tested.
- A copy that came through a named list, and has no Reply-To, takes the one that its direct copies all
  have, in any order of the mailboxes. Nothing changes but who it's credited to.
- Every copy's name is given by its response, as the author or in a warning. That each gets just one
  warning is only tested.

**Grouping**
- Each response is put in exactly one place, unaltered.
- Every word of a letter, and every two, three or four in a row with no blank or paragraph break
  between them, was written by at least two different senders, outside quoted lines. They may be
  anywhere in the run: that they're in the letter's campaign isn't proved. With `--questions`, "in a
  row" may mean in a sender's long answers, read one after another by question.
- With `--questions`, everyone in a campaign has an answer that isn't short. That their short answers
  make no difference to where they go is only tested, and so is that the order of their answers doesn't.
- With `--questions`, a letter's paragraphs go by question, and each paragraph of its short answers was
  put there by over half of its senders. That it has every such paragraph is only tested.
- The order of the mailboxes never changes how many responses a sender has under a letter, or among
  the individual ones.
- A campaign's senders are exactly those of its responses, each counted once.

**A sender's own wording,** where "the letter's" means under the same question, if there are any, and
a response is taken without any sign-off that was set apart
- Every paragraph of a response is reported as the sender's own, unless it's word for word the
  letter's, apart from where paragraphs break and from blanks left empty. The CSV has it whole, but the
  text has just the changes of an edited one. No exact paragraph of the letter's is reported as added
  or edited.
- An `added` or `edited` row only has paragraphs that the response has under that row's question.
- A response is only called unchanged if it has just the letter's words, in the letter's order, under
  each question, where "___" isn't a word. A `rearranged` row shows every difference under its question.
  That a response with other changes gets that row when its order differs is only tested.
- No change is reported under a question that has just the letter's words in order, wherever the breaks
  are, with its blanks all left empty or all left as "___". If that's so under each question, the
  response is called unchanged. That moved breaks aren't reported beside a sender's own paragraphs, or
  beside other changes, is only tested.
- An edit shows every word that was added or removed, in its brackets. That it marks no more words
  than it has to is only tested.
- A paragraph of the letter that a response lacks is named as omitted or is part of an edit, unless
  only its breaks moved or its blanks are empty. That nobody wrongly gets an `omitted` or `empty` row
  is only tested.
- Every warning is reported.

**The table**
- The CSV reads back as a header, a row for each question, one for each run of a letter's paragraphs,
  with its counts in the first, and one for each thing that's reported of each response, apart from
  the ' that stops a formula. That each cell, including the question, is written under the right
  column name is only tested.
- The text has each letter once, and each response once, with a row for each thing that's reported,
  marked with its question. Wrapping a row keeps its words in order, and only characters that are
  unsafe to print are replaced. The overviews, the headings and each response's line of details are
  only tested.

## What's only tested

Besides what's named above:
- The warning that another message may start at a line.
- Decoding MIME, charsets and HTML, which versions of a section are read, and reading and comparing
  names and addresses.
- Which copies came through a named list, how their From and Reply-To are read, and that their writers
  then count once. The other proofs about senders start from the address, Reply-To and name that gives.
- Which letters are found, and which one each response joins. That includes the thresholds in
  NOTES.md's rules for campaigns, that a campaign has `--min-senders` senders, that no two have the
  same letter, and that one sender's repeats don't get into it.
- Which question each paragraph of a letter's long answers is under, and the order within a short one.
- The order of campaigns, responses and rows, the summary on standard error, and the exit codes.

test/large.py checks every row for 10,000 made-up senders. With 100,000 senders and 270 MB of mail,
a run took 15 to 25 seconds, depending on the machine, and 1.2 GB of memory.
test/large_questions.py does the same with 30 questions. With 100,000 senders and 300 MB of mail that
had no Message-IDs, a run took 12 seconds and 2.2 GB.
test/large_sign_offs.py compares the table with that of the same mail unsigned. With 100,000 senders
and 125 MB of mail, a run took 4 seconds and 1.2 GB, with or without questions.

## Finding your way in the code

src/main.stet runs these stages in order. Each is named with its main modules in src/.
1. It splits the files into messages (mailbox), and reads each copy (reading, response, byline,
   questions, sign_offs).
2. It settles who sent each copy (attribution), and merges the duplicates (inbox).
3. It finds the letters and their campaigns (grouping, planning, letter, answers).
4. It compares each response with its letter (alignment, wording), and prints the table (report, sheet).

A module's tests are beside it. Those of the whole program are in src/main.tests and, by topic, in
src/end_to_end/. Run `stet test --scripts` for the tests, and `stet prove` for the proofs.
