# Reviews

## 2027-01-09, at 03d76db

I tried the built page in Chromium: corrections by mouse and keyboard, with sorting, paging, renaming,
*Separate*, edits, reloads, two tabs, full storage and another correction on its way; odd spaces,
Chinese and emoji; sheets that were cut short, doubled or in UTF-16; and piles of 400 and 3,000 with
the sliders at their ends. I also typed 90 random values into cells, of which 56 were refused and 9
changed the row. After each, a reader of my own rebuilt every matched reply from the JSON, each reply was
listed once, and no other reply had changed. I found one bug.

### Bug: a reply is said to have an optional paragraph that it lacks, and that can't be corrected

1. Sort six letters like this one, with the sliders at their defaults. They're for Ann and Axe, Bo and
   Cap, Cy and Bow, Di and Orb, Ed and Elm, and Flo and Fig.

       Hi Ann,

       We found your Axe in the logs and have put it back in your bag.

       Good luck with the raid tonight.

       Please log out and back in to see it.

   Bo's third paragraph is "Say hello to your guild from me.", Cy's is "What a lovely name for a
   horse.", and the other three have none. The page finds
   `{{#with_note}}{{personal_note}}{{/with_note}}` there.
2. Press *Edit template*, and save the text unchanged.
3. Add a seventh letter, for Gus and Gem, with no note.

**The right answer:** Gus's `with_note` is "no", as it is for Di, Ed and Flo, whose letters have the same
three paragraphs. The found template gives that too, if step 2 is left out.

**What it did:** Gus's `with_note` is "yes", with an empty note, and there's no warning. The CSV has
`7,Gus,Gem,,yes`, and the template says "Optional, in 4 of 7". His note's cell can be typed in, and
emptying it leaves the "yes".

It's worse if the letters end instead with "Cheers," and "Best regards," in turn, with "Mara" on the next
line. Gus's "Best regards" then becomes the note "Best" and the sign-off "regards". Correcting the
sign-off empties the note, but the table still says "yes", and the JSON `"with_note": true`.

README.md's "a paragraph goes in if it can" allows this to the letter. I count it because the table says
something false of an ordinary reply, in a template that the page wrote, and the lead can't put it right.

### For the owner to decide

Each of these was seen, and follows README.md.

1. **Retyping a tag in the text undoes corrections, with no warning.** In the ticket's refunds, correct
   reply 3 to "Map to Hell" and "Cy", and then change `{{item}}` to `{{thing}}` in the editor. It says
   "keep 4, gain 0 and lose 0", and the row goes back to "Map" and "Hell to Cy". So even `player`, whose
   tag wasn't touched, loses a value that still fits. Renaming in the box is safe, but it makes
   `ItemName` into `itemname`. Should the editor say how many values would change?
2. **Undoing an edit doesn't bring corrections back.** Save the refunds with "tody" for "today", and then
   mend that. All four replies return, uncorrected. The same happens if a reply is out of the pile while
   the text is saved unchanged. And changing reply 3's price to $9.98 in the pile undoes its corrected
   item and player, though editing the pile is how a refusal says to mend a typo.
3. **Two questions don't say that corrections will go.** *Remove template* only speaks of the wording.
   So does "Replace the other tab's wording?", which drops that tab's corrections if it has also renamed
   a field.
4. **Large piles are slower than README.md says.** These were the sample's letters, 15% with a word
   changed and 20% with a note. With 3,000 of about 370 characters, sorting took 9 seconds and a
   correction 3, where it gives 3 and 0.5. Padded to 1,500 characters, they took 43 and 15. Each reload
   sorts again. With 400 of 1,700 characters, they took 2 and 1.
5. **A found template can be too slow to save unchanged,** and its values then can't be corrected. I saw
   that once, in the shorter 3,000, with *Separate template* and *Optional paragraph* at 0.
6. **Enter on an unchanged cell can change its neighbor.** With " and co." after the field "Ed Lee", and
   no fixed text between them, they became "and co." and "Ed Lee ", whose space the table doesn't show.
7. **Text can be cut wrongly with no warning.** Under `Id,Reply,Agent`, the row
   `1,Hi Ed, your Axe is back.` gives "Hi Ed". Four letters, opened together, that each have `---` above
   the signature give eight replies. Exported leftovers that have lines of dashes are cut at those when
   they're opened again.
8. **Two replies are enough to join unrelated fields.** If the only two with both paragraphs have "3 gems"
   and "3 days", the template says "Please wait {{gems}} days".

## 2027-01-09, second review, at c252cfd

The first review looked mostly at corrections, so I tried what's round them, in the built page in
headless Chromium: saved templates as the pile grows; names as the sliders move, and odd ones; 15 odd
sheets and text files; 1,000 files at once; and replies with HTML, quoted threads, long footers or a
4,000-line log. I also took about 2,700 random steps on piles of damaged sample letters, moving sliders,
naming, separating, editing, removing and reloading. None crashed, no unchanged save changed a value,
the counts before saving were right, and each time that I rebuilt the replies from the JSON they were
all there once, and exact. I found one bug. The code hasn't changed since the first review, so its bug
is still open too.

### Bug: once a found template is saved, new replies have their names cut after the first letter

1. Sort four letters like this one, with the sliders at their defaults. They start "Hi Ann,", "Hi Bo!",
   "Hi Cy," and "Hi Di!", and are about an Axe, a Cap, a Bow and an Orb.

       Hi Ann,

       We found your Axe and have put it back in your bag.

   The page finds `Hi {{player_name}}{{punctuation}}`, and the values are right.
2. Press *Edit template*, and save the text unchanged.
3. Add a fifth letter, which starts "Hi Gustav," and is about a Gem.

**The right answer:** `player_name` is "Gustav" and `punctuation` is ",", like the other four. The found
template gives that too, if step 2 is left out.

**What it did:** `player_name` is "G" and `punctuation` is "ustav,", with no warning. The CSV has
`5,G,"ustav,",Gem`. An old reply goes the same way once it's touched: change Ann's "Axe" to "Iron Axe" in
the pile, and she becomes "A" and "nn,".

It happened with each pair of touching fields that I tried. "Iron Sword." became "I" and "ron Sword.", and
"14.99€" became the amount "1" and "4.99€". One agent's habit is enough. I gave Dev's greetings in the
sample a "!", sorted the first 160 letters, saved the six templates unchanged, and added the other 80. Of
the 71 that fitted, 53 had a player's name of one letter.

"A field takes the shortest value that works" allows this to the letter, and the owner wrote that rule, so
the fix needs it reworded. I count it because the page wrote the template, had these values right before
it was saved, and now gets every new reply wrong. Each can be corrected, but only by hand, one at a time.

### For the owner to decide

Each of these was seen.

1. **A pile that's too big to save goes at a reload, and the browser doesn't ask.** A 6 MB export has only
   1,200 replies, but its other columns are saved too. The page sorts it and says "Your changes couldn't be
   saved on this device", without saying why. A reload brings back the pile before it. README.md gives the
   limit of 3,000 replies, but not that the whole sheet has to fit in the browser's 5 MB.
2. **Renaming two templates while a slider has joined them replaces both names.** With *Separate
   template* at 90, I named two "Bag" and "Bank". At 30 they were one, which I renamed "Returns". Back at
   90 they were "Returns" and "Returns 2".
3. **Opening a file takes an unreadable sheet out of the box.** Paste a sheet with an unclosed quotation
   mark, choose *Spreadsheet rows (CSV)*, and open another file. The box then has only that file's replies,
   and Ctrl+Z doesn't bring the sheet back, though the page still says to check its line 3.
4. **A second file of replies can become one reply.** A file of 60 letters with two blank lines between them
   gives 60. Opening another like it gives 61, and only that count shows it. This follows README.md.
5. **Cancelling an edit of the pile drops what was typed, without asking,** though a reload would ask.
6. **The values of four ordinary Japanese letters didn't download.** Their suggested name was a whole
   paragraph of 109 characters, which is too long for a file. So is a typed name of 240 letters. A plain link
   with so long a name failed too, so a browser with a window may shorten it or ask.
