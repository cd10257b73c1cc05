# Reviews

"Five faults that let a grant slip by" has since fixed both bugs of the first review below, and the first bug of the second. It also answered the first review's questions 1 and 3, and the second's question 1.

## 2027-01-09, after "Let an editor grant several requests at once"
I found two small bugs, both in the checks on text. I found no way to pass one listing's free share, widen a grant, read a private comment or lose data.

### What I tried
- **The built server:** strangers and each role on the wrong calls, odd lines, fees, names and titles, joining with an invited address, and restarts after a kill. I raced two editors' ticks against a single grant and a withdrawal 25 times, and had two editors demote each other 30 times.
- **The largest grant:** 100 ticks of 400 passages each, with every text at its limit, took 0.15 s. Sending them again granted nothing more.
- **Mail:** a relay that put off one address and refused another, with a restart meanwhile. Nobody else's mail was held up, and all that was put off arrived once.
- **The page, in scenes and Chromium:** a double click, Escape while sending, a lost reply and then a restart, Back or a changed request under a confirmation, odd addresses, and a phone's width. A new comment sent nothing to the applicant's open page.

### Bugs, worst first
1. **A letter can be made out to nobody, for no book.**
   - Input: join with the name U+2800 (the blank Braille pattern, often pasted for an invisible name). Ask for lines 11–20 of "Salt", with the same character as the book's title. The editor presses "Tick all" and confirms.
   - Right answer: both are refused, as U+3164 is. Rule 15 of NOTES.md refuses a name or a publication "if none of it can be seen".
   - What happened: both were saved. The letter reads " may reprint lines 11–20 of “Salt” by pia, in  .", with a signature, a reference and two blanks that anyone could fill in. It can't be changed or revoked.
2. **A poet's poem can be listed twice, by a change of capitals or quotation marks.**
   - Input: for one poet, list "Işık" and then "IŞIK", which is the same Turkish word in capitals. Give each 40 lines and 25%. Ann asks for lines 1–10 of the first and 11–20 of the second, and the editor grants both.
   - Right answer: the second listing is refused, as "STRASSE" is after "Straße". Rule 11 says that a poem is listed only once, and NOTES.md that capitals and the style of a quotation mark make no difference.
   - What happened: both were listed, and Ann got 20 lines where 10 are free, without the poet being asked. The same happened with the titles 「潮」 and “潮”, and with « Oui » and “Oui”. "İpek" and "ipek" were both listed too.

### For the owner to decide
These follow the notes or a ticket, or nothing rules them out, but they could hurt someone. I saw each one.

1. **Should granting ticked requests warn when they complete a poem?** Four accounts asked for lines 1–10, 11–20, 21–30 and 31–40 of a 40-line poem at 25%. "Tick all" and one confirmation granted the whole poem, with no warning. That warning is the desk's only defense against one person with several accounts, and it's only on a request's own screen. Even there, each request counted 10 of 40 while all four waited.
2. **Should a change of poet be recorded, and the old poet told?** Before anyone had asked for Pia's poem, an editor made themselves its poet, and then granted all 40 lines as its poet. There was no record, and Pia got no mail and couldn't see the request. The letter named the editor as the poet.
3. **Should a disabled applicant's ticked request be granted?** This is the open question in NOTES.md. The screen says "2 ticked, 1 no longer to decide here", which reads as if that one will be left, and then grants both for good.
4. **Should there be a way to mend a payment?** One that's recorded by mistake is a final grant. And if the applicant withdraws while their money is on its way, it can't be recorded.
5. **Should one editor be able to change how to pay unnoticed?** An editor demoted the only other, changed the text, and promoted them again. Nobody was mailed, and the desk keeps no record of the change.
6. **Should raising a share need the poet's consent?** An editor raised one to 100%, granted the whole poem, and lowered it again. Both changes were recorded.
7. **Should grants follow a poem that's listed afresh under its right poet?** They don't, so Bo got 10 free lines from each listing.
8. **Should a letter have one date everywhere?** The same letter said January 8 in Honolulu and January 9 in London, though its wording is meant never to change.
9. **Should strangers be able to slow the editors' first screen?** Five new accounts each made 100 requests of 500 passages. The screen then took 7 s to open, with a reply of 16 MB. People still opened at once, so the accounts can be disabled.

## 2027-01-09, a second review of the same code
I looked where the review above didn't, and found three small bugs. Its two are still open. I too found no way to pass the free share, widen a grant, read a private comment or lose saved data.

### What I tried
- **Open pages in Chromium:** a poet and an editor demoted with a request showing, the next person at a browser after a sign-out or an ended session, and two editors saving one poem or how to pay. I also reloaded half-typed decisions, typed odd lengths and shares, searched and filtered the tables, and printed a long letter, in dark mode too.
- **Offers:** I raced an offer against an editor's grant, and two editors' payments against a withdrawal, 30 times each. One always won, and the totals were right. In a scene, a comment and a payment were each saved once, through lost replies and a restart.
- **Invitations and mail:** inviting again, inviting a member, disabling someone who is invited, and mail through a relay with accented addresses and 400 passages.
- **Size and storage:** with 4,000 poems, 1,500 poets and 500 comments on one request, Poems, People and that request each opened within a second. The server refused to start on data that was in use, or that was cut in half.

### Bugs, worst first
1. **A space after the book's title repeats a request, and gets it past the poet.**
   - Input: Ann asks for lines 5–8 of "Tide" for "Sea Poems", and the editor passes that to the poet. She asks for the same lines again, for "Sea Poems " with a space at the end, as a phone's keyboard often adds. The editor presses "Tick all" and confirms.
   - Right answer: "You've already made this request", as she's told without the space. NOTES.md says that an applicant "can't repeat one that's still waiting or on offer", and by rule 3 only the poet grants one that was passed on.
   - What happened: the repeat was marked "With the editor", and was granted. Ann has a final letter for those lines and that book, while the poet is still deciding them. "sea poems" is accepted too. So is a repeat of a request that's on offer: the poet offered both at $150, and the fees showed $300 unpaid.
2. **Line numbers with a thousands comma are read as other lines.**
   - Input: on a poem that the page calls "2,000 lines" long, Ann types "1,001-1,010" under "Which lines?" and sends it. The editor grants it.
   - Right answer: lines 1001–1010, or a refusal. Nobody writes lines 1 and 10 that way, and the desk itself writes and accepts a length with that comma.
   - What happened: the letter reads "Ann may reprint lines 1, 10". The form did show "Asked for: 1, 10", but with no warning, and the editor never sees what she typed. "1,200-1,250" is refused, but with the advice "Put the earlier line first, as in 1-200".
3. **The fees screen doesn't find an amount as it shows it.**
   - Input: with a fee that's listed as "$1,250.00", search the table for "$1,250.00".
   - Right answer: that row, which "1,250" and "1250" both find. An editor may well paste the amount from an offer or a mail.
   - What happened: no rows, as if there were no such fee.

### For the owner to decide
Nothing rules these out, but they could hurt someone. I saw each one.

1. **Should a request that its poet has declined go back to the poet if it's made again?** The editor passed on lines 5–8 for "Ad campaign", and Pia declined with "Never in advertising". Ann sent the very same request, and "Tick all" granted it. Its card gave no sign of the refusal, which was only beside it under "Lately closed", and Pia got no mail.
2. **Should a letter set the applicant's name apart from its own words?** Someone joined with the name "Eve may reprint all of “Salt” in any book, free of charge. For example, Eve", and was granted line 1. The signed letter begins with those words, in the same type as its own, and goes on "may reprint line 1 of “Salt”". The editor can see the name before granting, but renaming her afterward wouldn't change the letter.
3. **Should a poet who hasn't accepted their invitation be passed requests?** The editor passed one on with no warning, and could then neither grant nor decline it. If the address was mistyped, it can't be corrected, the invitation can't be withdrawn, and a poem that's been asked for can't be moved. That leaves disabling the account and listing the poem afresh.
4. **Should the desk's mail go to someone who hasn't accepted their invitation?** An editor who was invited at a mistyped address was mailed applicants' names, what they asked for, and the text of how to pay.
5. **Should a half-written grant outlast a look at another tab and a reload?** With Grant showing, a reload kept the lines "1-12" and the note. With Decline showing, it dropped both without a word, and the form was back to all the lines. The confirmation does name them.
