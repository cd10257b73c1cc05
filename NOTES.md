# Notes

## Open questions
Each says what the desk does today.

1. **Should the editors be mailed when they may decline in a poet's place?** They aren't. The request just joins their first screen. So a new request that's beyond the share, for a poet who has left, sends no mail to anyone.
2. **Should a change of a poem's poet be recorded too?** It isn't, and neither poet is told. It's only possible until the poem is first asked for. The poem's records go with it to the new poet, who also gets the mail if the same save changes its title, length or share.

## Rules that must always hold
1. A line counts once for an applicant, however often they ask for it.
2. An editor's grant never leaves an applicant holding more than the poem's free share, even if two requests are granted at the same moment.
3. A request that's beyond the share, or that the editor has passed on, is with the poet, and only the poem's poet grants it, however long it has waited. An editor may decline it only if the poet is disabled or is no longer a poet, or it was made at least 60 days ago. Only an editor decides any other.
4. A grant has no line that wasn't asked for, and is never changed or removed. So it can't be widened, narrowed or revoked.
5. Nobody changes what a request asks for, and one that's been decided or withdrawn stays so.
6. A request is made in its applicant's own name, and only they can withdraw it. Nobody decides their own.
7. A request is seen only by its applicant, the poem's poet and the editors.
8. Comments stay between the poem's poet and the editors. An applicant can't tell that there are any.
9. Only an editor lists a poem, or changes its details or its share.
10. A poem has every line that's been granted, or that a waiting request asks for. A poem that's been asked for keeps its poet.
11. A poet's poem is listed only once, since a second listing would have a free share of its own.
12. A decision records who made it, when, and the share that applied.
13. Someone who stops being a poet no longer sees, decides or comments on their poems' requests, unless they're an editor.
14. Mail about a request, or about a change to a poem, goes only to someone who may see it at the time that it's sent.
15. A name, a title, a collection or a publication can't garble the sentence that it's in. So it's refused if it has a line break, a control character or a change of direction, or if none of it can be seen.
16. A poem's title, length or share never changes without a record of who changed it, when, from what and to what. No record is ever changed or removed. The poem's poet and the editors can read them, and nobody else can.
17. A letter's wording never changes once it's granted. It keeps the title, the collection and the names of the applicant, the poet and the decider as they were then.
18. A request is never passed to a poet who is disabled or is no longer a poet.
19. Only a poem's poet and the editors can learn what its applicants hold together.

### Who may see and do what
| | Applicant | Poet | Editor |
|-|-|-|-|
| See the poems and their shares | Yes | Yes | Yes |
| List and edit poems, invite people and give roles | | | Yes |
| Ask for lines | Yes | Of other poets' poems | |
| See a request | Their own | Their own, and those for their poems | All |
| Grant or decline | | For their poems, beyond the share or when asked | Within the share |
| Decline in the poet's place | | | If the poet has left, or after 60 days |
| See a poem's changes, and what all its applicants hold | | For their poems | All |
| Read and write comments | | On requests for their poems | On all but their own |

## Other rules that a user would notice
- Anyone who joins is an applicant. An editor invites poets and other editors, and can be a poem's poet too.
- Each poem has its own share, in whole percent. It's rounded down to whole lines, so 10% of 19 lines is 1 line.
- Only granted lines count. Waiting, declined and withdrawn requests don't.
- Lines that a poet granted count toward the free share. So once an applicant holds more than the share, all of their later requests for that poem go to the poet, even for lines that they already hold.
- An editor sets a share without the poet's consent. Grants stand, and waiting requests go by the new share, so raising it can bring one back from the poet to the editor, unless it was passed on.
- A poem's page lists its recorded changes, newest first, each under the name that its editor has today. Any difference in a title counts, even a capital. Listing a poem, closing it or changing its collection adds no record.
- The poet gets one mail for each save that's recorded, with the old and new values, unless they made it, are disabled or are no longer a poet.
- A request that an editor may decline in the poet's place is among their requests to decide, and stays among the poet's. Whoever answers first settles it. The refusal is recorded as the editor's, but an editor who is the poem's poet answers as the poet.
- The 60 days are of 24 hours each, from when the request was made, even if it came to the poet later. Only the editors are told why they may decline. If several reasons apply, they're given the first in rule 3.
- A waiting request's screen tells the poet and the editors how many lines all applicants would hold together if it were granted in full, and warns them if that's the whole poem. It counts every grant, even a disabled applicant's, and no other waiting request. It doesn't change who decides.
- A closed request still says which lines it asked for, even if the poem no longer has them.
- If the title, or the applicant's or the poet's name, differs today from a letter's, a line under the letter gives today's, and is printed with it. Lists and refusals show today's names.
- A grant from before letters kept their wording keeps what it had when this version first started. If that has a character that rule 15 now refuses, the letter shows a space in its place.
- While an applicant is disabled, their waiting requests are left off everyone's first screen. They stay in the other lists, can still be decided, and still hold a poem's length up.
- Who decides a waiting request is worked out afresh, so granting one can send the same applicant's other requests to the poet.
- Whoever decides can grant just some of the lines. The editor can't trim a larger request to fit the share, since that one is the poet's.
- A decision can carry a note, which the applicant does see. A refusal has to have one.
- A poem has up to 10,000 lines, and the desk never stores its text.
- A poet's poems have different titles. Capitals, the width of a space, the style of a quotation mark or a dash, and characters that can't be seen make no difference, but accents and other punctuation do.
- A poem is never deleted. Closing it stops new requests, and leaves the waiting ones to be decided.
- A request's lines are typed in up to 2,000 characters, not counting spaces.
- An applicant can make 100 requests in 24 hours, and can't repeat one that's still waiting.
- Comments can't be edited or deleted.
- Mail tells whoever a request has come to, tells its applicant of the answer, and tells the poet and the editors of each other's comments. It never quotes a comment or a note.
- Only an editor changes a name, since permissions are made out by name.
- An invitation can't be withdrawn once its poet has poems in the catalog.
