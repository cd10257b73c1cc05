# Notes

These are the desk's rules. README.md has its limits, and says what's proved and what's only tested.

## Rules that must always hold

### Requests and grants
1. A request is made in its applicant's own name, and only they can withdraw it. Editors can't ask, and nor can the poem's own poet. Nobody changes what a request asks for, and one that's been granted, declined or withdrawn stays so.
2. An applicant can't repeat a request that's waiting or on offer. A repeat is for the same lines of the same poem, and for a book with the same title (rule 15), whatever its purpose or details.
3. An editor's grant never leaves an applicant with more than the poem's free share, even if two requests are decided at the same moment. The lines that they hold or have on offer count toward it, each once, however often they were asked for and whoever allowed them.
4. A request that's beyond the share, or that an editor has passed on, is with the poet. Only the poem's poet grants it or offers it for a fee, however long it has waited. Only an editor decides any other, and nobody decides their own.
5. A poet has left if they're disabled or are no longer a poet, and a request is never passed to one who has. Until it's offered, an editor may decline a request that's with the poet only if the poet has left, or it was made at least 60 days ago.
6. A grant or an offer has no line that wasn't asked for. A grant is never changed or removed, so it can't be widened, narrowed or revoked.
7. A decision or an offer records who made it, when, and the share that applied. A letter keeps the title, the collection and the names of the applicant, the poet and the decider as they were when it was granted.

### Batches and marks
8. A batch is the requests that an editor has ticked, to grant at once. Only those are granted, each once and for exactly the lines that it asked for, and the editor is told truly which were and which weren't. A batch never grants a request that's marked, or one that would complete its poem, even at a share of 100%. A request would complete it if some lines are neither granted nor on offer to anyone, and it asks for all of those.
9. A request that's with the editor is marked if it shares a line with another of its applicant's for that poem, for any book, which the poet declined, or which was passed on and still waits. Only the editors see a mark.

### Offers and fees
10. No offer is made whose lines, with those that the applicant holds or has on offer, are within the free share.
11. An offer's lines and fee never change. It stands until it's paid, withdrawn or cancelled, whatever happens to the share or the poet's account, and even if its lines are granted some other way. Only the poem's poet or an editor who isn't the applicant cancels it, and only once it's 30 days old.
12. An offer becomes a grant only when exactly its fee is recorded as paid, only once, and for exactly its lines. Only an editor who isn't the applicant records a payment, and the desk keeps who did and when.

### Poems and names
13. Only an editor lists or changes a poem, invites someone, gives a role, changes a name or changes how to pay.
14. A poem has every line that's been granted or is on offer, or that a waiting request asks for. A poem is never deleted, and one that's been asked for keeps its poet.
15. A poet's poem is listed only once, since a second listing would have a free share of its own. Two titles, of poems or of books, are the same if they differ only in capitals, extra spaces or their width, characters that can't be seen, the style of a quotation mark or a dash, or the spaces beside one. Dotted and dotless i are one letter, and corner brackets and apostrophes count as quotation marks.
16. A poem's title, length or share never changes without a record of who changed it, when, from what and to what. No record is ever changed or removed.
17. A name, a title or a collection can't garble the sentence that it's in. So it's refused if it has a line break, a control character or a change of direction, or if none of it can be seen. A person's name or a book's title also needs a letter or a numeral that can be seen, in any script. The blank Braille pattern, the null notehead and the two blank hieroglyphs count as unseen.

### Who sees what
18. A request is seen only by its applicant, the poem's poet and the editors. Nobody else can learn of it, its offer or its fee.
19. Comments stay between the poem's poet and the editors, and are never changed or removed. An applicant can't tell that there are any, even once they're an editor.
20. Only a poem's poet and the editors can read its records, or learn what its applicants hold together.
21. Someone who stops being a poet no longer sees, decides, cancels or comments on their poems' requests, unless they're an editor.
22. Mail about a request, or about a change to a poem, goes only to someone who may see it at the time that it's sent. Mail about how to pay goes only to someone who is then an editor.

## Other rules that a user would notice
A day here is 24 hours.

### People and poems
- An editor can be a poem's poet too, and then answers or cancels as the poet.
- An invitation can't be withdrawn once its poet has poems in the catalog.
- While an applicant is disabled, their waiting requests and standing offers are left off everyone's first screen. They stay in the other lists, can still be decided or paid for, and still hold a poem's length up.
- Everyone who is signed in can see the poems. Each has its own share, in whole percent, and its title or collection may be only punctuation or symbols.
- Closing a poem stops new requests, and leaves the waiting ones to be decided.
- A poem's page lists its records, newest first, each under the name that its editor has today. Any difference in a title is recorded, even a capital. Listing or closing a poem, or changing its collection or its poet, adds no record, and a new poet gets its earlier ones.
- A poem's title or collection is checked only when it changes, and a second listing is looked for only when its title or poet does. So a poem whose saved text breaks rule 15 or 17 can still be edited.

### Asking and deciding
- An applicant can make 100 requests in a day, counting those that they withdraw. A request's lines are typed in up to 2,000 characters, not counting spaces.
- Who decides a waiting request is worked out afresh, unless it was passed on. So a grant, an offer or a smaller share can send it to the poet, and the end of an offer or a larger share can bring it back. While an applicant has more than the share, all of their requests for that poem go to the poet, even for lines that they hold.
- Whoever decides can grant just some of the lines, but an editor can't trim a larger request to fit the share. A decision can carry a note, which the applicant sees.
- A request that an editor may decline in the poet's place is among both of their requests to decide, and whoever answers first settles it. The refusal is recorded as the editor's. The 60 days run from when it was made, even if it came to the poet later. Only the editors are told why they may decline, and they're given the first reason in rule 5 that applies.
- What all applicants would hold together is shown as if the request were granted in full and every offer paid for, even a disabled applicant's.
- Lines on offer aren't held until they're paid for, so the lists of who holds what leave them out.
- Lists of requests name each one's book. A closed request still says which lines it asked for, even if the poem no longer has them.
- A letter gives the book as it was typed, and shows a space for any saved character that could garble it. If the title, or the applicant's or the poet's name, differs today, a line under the letter gives today's, and is printed with it. Lists and refusals show today's names.

### Batches and marks
- A batch is granted oldest first, with one note, and each request is judged after those before it. One that they take beyond the share goes to the poet, and isn't granted, even if the editor is that poet. One that rule 8 leaves stays with the editor, and is listed with the reason, which is the mark if both apply. Any other that's still with the editor is granted, even if its applicant has been disabled.
- A tick stays if its request is answered, withdrawn or sent to the poet meanwhile, so the editor is told what became of it. "Tick all" starts afresh from the requests that are showing. Backing out of the confirmation keeps the ticks, and confirming or leaving the screen clears them. Each report stays until it's dismissed or the editor leaves.
- A mark is on the request's card and its own screen. It says whether the poet declined the lines or has them now, and links to the newest such request, even if that's newer than the marked one. An editor's refusal marks nothing, even in the poet's place.

### Offers and fees
- A fee is from $0.01 to $100,000, with at most two decimals. It may be typed with a $, and with commas between the thousands. Any other comma is refused, so 12,50 isn't taken for 1,250.
- An offer's screen gives its lines, fee, note and reference, and says, also in print, that it isn't yet permission. Once it's withdrawn or cancelled, the screen still says what was offered. Cancelling declines the request in the canceller's name.
- A paid offer's letter has the date, the title and the names of the moment that the payment was recorded, and gives the fee as paid. Whoever sees the request sees who recorded it, which isn't printed.
- How to pay is one text of up to 500 characters, and the desk keeps no record of its changes. Only editors see it on the fees screen. Others see it on a standing offer, as it is today, or are told to ask the press if it's blank.
- The fees screen is for editors, and for poets, who see only the fees for their own poems. It lists standing offers and paid fees, newest offer first, and its totals are of all its rows, whatever is searched for.

### Mail
- Mail tells whoever a request has come to, tells its applicant of the answer, and tells the poet and the editors of each other's comments. It never quotes a comment or a note, and nobody is told of what they did themselves.
- The editors are mailed too when a request comes to a poet who has already left, but not when a poet leaves later or a request turns 60 days old.
- The applicant is mailed about an offer, with its fee, and about its payment or cancellation. The poet is mailed about its payment, withdrawal or cancellation.
- Each save that adds a record to a poem mails the old and new values to the poet that it then has. Nobody is mailed about a change of poet.
- Each save that changes how to pay mails the other editors its editor's name and the old and new text, with a space for any character that could garble the mail.
