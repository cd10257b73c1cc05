# Reviews

## 2027-01-09, after "Let an editor grant several requests at once"
I found two small bugs, both in the checks on text. I found no way to pass one listing's free share, widen a grant, read a private comment or lose data.

### What I tried
- **The built server:** strangers and each role on the wrong calls, odd lines, fees, names and titles, joining with an invited address, and restarts after a kill. I raced two editors' ticks against a single grant and a withdrawal 25 times, and had two editors demote each other 30 times.
- **The largest grant:** 100 ticks of 400 passages each, with every text at its limit, took 0.15 s. Sending them again granted nothing more.
- **Mail:** a relay that put off one address and refused another, with a restart meanwhile. Nobody else's mail was held up, and all that was put off arrived once.
- **The page, in scenes and Chromium:** a double click, Escape while sending, a lost reply and then a restart, Back or a changed request under a confirmation, odd addresses, and a phone's width. A new comment sent nothing to the applicant's open page.

### Bugs, worst first
1. **A letter can be made out to nobody, for no book.**
   - Input: join with the name U+2800 (the blank Braille pattern, often pasted for an invisible name). Ask for lines 11–20 of "Salt", with the same character as the book's title. The editor presses "Tick all" and confirms.
   - Right answer: both are refused, as U+3164 is. Rule 15 of NOTES.md refuses a name or a publication "if none of it can be seen".
   - What happened: both were saved. The letter reads " may reprint lines 11–20 of “Salt” by pia, in  .", with a signature, a reference and two blanks that anyone could fill in. It can't be changed or revoked.
2. **A poet's poem can be listed twice, by a change of capitals or quotation marks.**
   - Input: for one poet, list "Işık" and then "IŞIK", which is the same Turkish word in capitals. Give each 40 lines and 25%. Ann asks for lines 1–10 of the first and 11–20 of the second, and the editor grants both.
   - Right answer: the second listing is refused, as "STRASSE" is after "Straße". Rule 11 says that a poem is listed only once, and NOTES.md that capitals and the style of a quotation mark make no difference.
   - What happened: both were listed, and Ann got 20 lines where 10 are free, without the poet being asked. The same happened with the titles 「潮」 and “潮”, and with « Oui » and “Oui”. "İpek" and "ipek" were both listed too.

### For the owner to decide
These follow the notes or a ticket, or nothing rules them out, but they could hurt someone. I saw each one.

1. **Should granting ticked requests warn when they complete a poem?** Four accounts asked for lines 1–10, 11–20, 21–30 and 31–40 of a 40-line poem at 25%. "Tick all" and one confirmation granted the whole poem, with no warning. That warning is the desk's only defense against one person with several accounts, and it's only on a request's own screen. Even there, each request counted 10 of 40 while all four waited.
2. **Should a change of poet be recorded, and the old poet told?** Before anyone had asked for Pia's poem, an editor made themselves its poet, and then granted all 40 lines as its poet. There was no record, and Pia got no mail and couldn't see the request. The letter named the editor as the poet.
3. **Should a disabled applicant's ticked request be granted?** This is the open question in NOTES.md. The screen says "2 ticked, 1 no longer to decide here", which reads as if that one will be left, and then grants both for good.
4. **Should there be a way to mend a payment?** One that's recorded by mistake is a final grant. And if the applicant withdraws while their money is on its way, it can't be recorded.
5. **Should one editor be able to change how to pay unnoticed?** An editor demoted the only other, changed the text, and promoted them again. Nobody was mailed, and the desk keeps no record of the change.
6. **Should raising a share need the poet's consent?** An editor raised one to 100%, granted the whole poem, and lowered it again. Both changes were recorded.
7. **Should grants follow a poem that's listed afresh under its right poet?** They don't, so Bo got 10 free lines from each listing.
8. **Should a letter have one date everywhere?** The same letter said January 8 in Honolulu and January 9 in London, though its wording is meant never to change.
9. **Should strangers be able to slow the editors' first screen?** Five new accounts each made 100 requests of 500 passages. The screen then took 7 s to open, with a reply of 16 MB. People still opened at once, so the accounts can be disabled.
