# Notes

## Open questions
Each says what the desk does today.

1. **Is "SeaPoems" the same book as "Sea Poems"?** It isn't, since books are compared as poems are, and "Away" and "A Way" are different poems. So leaving out a space, or a pair of quotation marks, makes a new request. It's still marked if the first was passed on.

## Rules that must always hold
1. A line counts once for an applicant, however often they ask for it.
2. An editor's grant never leaves an applicant with more than the poem's free share, counting the lines on offer to them, even if two requests are decided at the same moment.
3. A request that's beyond the share, or that the editor has passed on, is with the poet, and only the poem's poet grants it or offers it for a fee, however long it has waited. Until it's offered, an editor may decline it only if the poet is disabled or is no longer a poet, or it was made at least 60 days ago. Only an editor decides any other.
4. A grant or an offer has no line that wasn't asked for. A grant is never changed or removed. So it can't be widened, narrowed or revoked.
5. Nobody changes what a request asks for, and one that's been granted, declined or withdrawn stays so.
6. A request is made in its applicant's own name, and only they can withdraw it. Nobody decides their own.
7. A request is seen only by its applicant, the poem's poet and the editors. Nobody else can learn of its offer or its fee.
8. Comments stay between the poem's poet and the editors. An applicant can't tell that there are any.
9. Only an editor lists a poem, or changes its details or its share.
10. A poem has every line that's been granted or is on offer, or that a waiting request asks for. A poem that's been asked for keeps its poet.
11. A poet's poem is listed only once, since a second listing would have a free share of its own.
12. A decision or an offer records who made it, when, and the share that applied.
13. Someone who stops being a poet no longer sees, decides, cancels or comments on their poems' requests, unless they're an editor.
14. Mail about a request, or about a change to a poem, goes only to someone who may see it at the time that it's sent. Mail about how to pay goes only to someone who is then an editor.
15. A name, a title, a collection or a publication can't garble the sentence that it's in. So it's refused if it has a line break, a control character or a change of direction, or if none of it can be seen. A name or a book's title also needs a letter or a digit that can be seen, in any script.
16. A poem's title, length or share never changes without a record of who changed it, when, from what and to what. No record is ever changed or removed. The poem's poet and the editors can read them, and nobody else can.
17. A letter's wording never changes once it's granted. It keeps the title, the collection and the names of the applicant, the poet and the decider as they were then.
18. A request is never passed to a poet who is disabled or is no longer a poet.
19. Only a poem's poet and the editors can learn what its applicants hold together.
20. An offer's lines and fee never change. It becomes a grant only when exactly its fee is recorded as paid, only once, and for exactly its lines.
21. Only an editor who isn't the applicant records a payment, and the desk keeps who did and when.
22. No offer is made whose lines, with those that the applicant holds or has on offer, are within the free share.
23. An offer stands until it's paid, withdrawn or cancelled, whatever happens to the share or the poet's account. Only the poem's poet or an editor who isn't the applicant cancels it, and only once it's 30 days old.
24. Only an editor changes how to pay.
25. When an editor grants several requests at once, only the ticked ones are granted, each once, and for exactly the lines that it asked for.
26. That editor is told truly which were granted and which weren't.
27. A tick never completes a poem. A request would complete it if some lines are neither granted nor on offer to anyone, and it asks for all of those.
28. A tick never grants a marked request. A request that's with the editor is marked if it shares a line with another of its applicant's for that poem, for any book, which the poet declined, or which was passed on and still waits.
29. An applicant can't repeat a request that's waiting or on offer, even by retyping its book's capitals, spaces or quotation marks.

### Who may see and do what
| | Applicant | Poet | Editor |
|-|-|-|-|
| See the poems and their shares | Yes | Yes | Yes |
| List and edit poems, invite people and give roles | | | Yes |
| Ask for lines | Yes | Of other poets' poems | |
| See a request | Their own | Their own, and those for their poems | All |
| Grant or decline | | For their poems, beyond the share or when asked | Within the share |
| Grant up to 100 at once | | | Within the share |
| Decline in the poet's place | | | If the poet has left, or after 60 days |
| Offer lines for a fee | | For their poems, beyond the share | |
| Record a payment | | | On all but their own |
| Cancel an offer after 30 days | | For their poems | All but their own |
| See the fees screen | | For their poems | All |
| Change how to pay | | | Yes |
| See a poem's changes, and what all its applicants hold | | For their poems | All |
| Read and write comments | | On requests for their poems | On all but their own |

## Other rules that a user would notice
- Anyone who joins is an applicant. An editor invites poets and other editors, and can be a poem's poet too.
- Each poem has its own share, in whole percent. It's rounded down to whole lines, so 10% of 19 lines is 1 line.
- Granted lines and lines on offer count, each once. Waiting, declined and withdrawn requests don't. Lines on offer aren't held until they're paid for, so the lists of who holds what leave them out.
- Lines that a poet granted or offered count toward the free share. So while an applicant has more than the share, all of their later requests for that poem go to the poet, even for lines that they already hold.
- An editor sets a share without the poet's consent. Grants stand, and waiting requests go by the new share, so raising it can bring one back from the poet to the editor, unless it was passed on.
- A poem's page lists its recorded changes, newest first, each under the name that its editor has today. Any difference in a title counts, even a capital. Listing a poem, closing it or changing its collection adds no record.
- A change of a poem's poet isn't recorded, and neither poet is told of it. The poem's records go with it.
- The poet gets one mail for each save that's recorded, with the old and new values, unless they made it, are disabled or are no longer a poet.
- A request that an editor may decline in the poet's place is among their requests to decide, and stays among the poet's. Whoever answers first settles it. The refusal is recorded as the editor's, but an editor who is the poem's poet answers as the poet.
- The 60 days are of 24 hours each, from when the request was made, even if it came to the poet later. Only the editors are told why they may decline. If several reasons apply, they're given the first in rule 3.
- A waiting request's screen tells the poet and the editors how many lines all applicants would hold together if it were granted in full and every offer paid for, and warns them if that's the whole poem. It counts every grant and standing offer, even a disabled applicant's, and no other waiting request. It doesn't change who decides.
- A closed request still says which lines it asked for, even if the poem no longer has them.
- If the title, or the applicant's or the poet's name, differs today from a letter's, a line under the letter gives today's, and is printed with it. Lists and refusals show today's names.
- A grant from before letters kept their wording keeps what it had when this version first started. If that has a character that rule 15 now refuses, the letter shows a space in its place.
- While an applicant is disabled, their waiting requests and standing offers are left off everyone's first screen. They stay in the other lists, can still be decided or paid for, and still hold a poem's length up.
- Who decides a waiting request is worked out afresh, so granting or offering one can send the same applicant's other requests to the poet, and the end of an offer can bring them back.
- Whoever decides can grant just some of the lines. The editor can't trim a larger request to fit the share, since that one is the poet's.
- Ticked requests are granted oldest first, in full and with one note, and each is judged after those before it. One that they take beyond the share goes to the poet, and isn't granted, even if the editor is that poet.
- A ticked request is left if it's marked, or if it would complete the poem, counting those granted just before it, even at a share of 100%. It's listed with that reason, which is the mark if both apply. It stays with the editor, who can grant it, decline it or pass it on from its own screen.
- Any other that's still with the editor is granted, even if its applicant's tally has changed since it was ticked, or they've been disabled.
- A marked request's card and its own screen tell only the editors whether the poet declined the lines or has them now. Both go by the other request that was made last, even if that's newer than the marked one, and link to it.
- A cancelled offer, a grant in part and an editor's refusal, even in the poet's place, mark nothing. Nor does a request that's with the poet only because it's beyond the share.
- A tick stays if its request is answered, withdrawn or sent to the poet meanwhile, so the confirmation counts it, and the editor is told what became of it. "Untick all" clears every tick, and "Tick all" starts afresh from the requests that are showing.
- Backing out of the confirmation keeps the ticks, and confirming or leaving the screen clears them. Each confirmation's report stays until it's dismissed or the editor leaves, even if they grant more.
- A decision can carry a note, which the applicant does see. A refusal has to have one.
- A poem has up to 10,000 lines, and the desk never stores its text.
- A poet's poems have different titles. Capitals, the width of a space, the style of a quotation mark or a dash, spaces beside a quotation mark and characters that can't be seen make no difference. Dotted and dotless i are one letter, and corner brackets and apostrophes count as quotation marks. Other accents and other punctuation do make a difference.
- A poem's title or collection may be only punctuation or symbols. The blank Braille pattern, the null notehead and the two blank hieroglyphs count as unseen everywhere, and any numeral, such as Ⅷ or ½, counts as a digit.
- What was saved before rule 11, 15 or 29 refused it stays as it is, and can still be decided, edited or closed. A poem's title or collection is checked only when it changes, and a second listing is looked for only when its title or poet does.
- A poem is never deleted. Closing it stops new requests, and leaves the waiting ones to be decided.
- A request's lines are typed in up to 2,000 characters, not counting spaces.
- An applicant can make 100 requests in 24 hours.
- A repeat is for the same lines of the same poem and the same book, whatever its purpose or details. Books' titles are the same whenever poems' titles would be. A letter gives the book as it was typed.
- Comments can't be edited or deleted.
- Mail tells whoever a request has come to, tells its applicant of the answer, and tells the poet and the editors of each other's comments. It never quotes a comment or a note, and nobody is told of what they did themselves.
- The editors are mailed too when a request comes to a poet who has already left. They aren't when a poet leaves later, or when a request turns 60 days old.
- The applicant is mailed about an offer, with its fee, and about its payment or cancellation. The poet is mailed about its payment, withdrawal or cancellation.
- A fee is in dollars, from 0.01 to 100,000, with at most two decimals. It may be typed with a $, and with commas between the thousands. Any other comma is refused, so 12,50 isn't taken for 1,250.
- An offer's screen gives its lines, fee, note and reference, and says, also in print, that it isn't yet permission. Once it's withdrawn or cancelled, the screen still says what was offered.
- How to pay is one text of up to 500 characters, which editors change on the fees screen. Others see it only on a standing offer, as it is today. While it's blank, offers can still be made, and say to ask the press.
- Each save that changes how to pay mails the other editors its editor's name, and the old and new text, with a space for any character that could garble the mail. Nobody else is told, and the desk keeps no record of it.
- An offer stands even if its lines are granted some other way, and its fee can still be recorded.
- A payment grants the offered lines as the poet's grant, with the offer's note. The letter has the date, the title and the names of the moment that it was recorded, and gives the fee as paid. Whoever sees the request sees who recorded it, which isn't printed.
- An offer's 30 days are of 24 hours each, from when it was made. Cancelling takes a note, and declines the request in the canceller's name. An editor who is the poem's poet cancels as the poet.
- The fees screen lists standing offers and paid fees, newest offer first, under today's titles and names. Its totals are of all its rows, whatever is searched for. A poet's leaves out what they owe or have paid for another poet's lines.
- Short lists of requests name each one's book.
- Only an editor changes a name, since permissions are made out by name.
- An invitation can't be withdrawn once its poet has poems in the catalog.
