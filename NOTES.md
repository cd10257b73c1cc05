# Notes

## Open questions
The brief leaves these open. Each says what the desk does today. **Please settle 3, 5 and 6 before a release,** since each lets a whole poem go without its poet being asked.

1. **Do lines that a poet granted count toward the free share?** Yes. So once an applicant holds more than the share of a poem, all of their later requests for it go to the poet, even for lines that they already hold.
2. **Can a grant be narrowed or revoked?** No. The brief only forbids widening, but lines that were handed back may already be in print, and would make room in the share for others.
3. **What if the editor changes a poem's share?** Grants stand, and waiting requests go by the new share, so raising it can bring one back from the poet to the editor. Each grant records the share that applied. The poet isn't told, so an editor can raise it to 100%, grant the whole poem and lower it again. A longer length does the same, as does retitling a poem and listing it afresh. The desk could mail the poet about such changes, or wait for their consent.
4. **What if a poet never answers?** The request waits, and its applicant can withdraw it. The editor can't grant or decline it in the poet's place. That holds even if the poet has been disabled or is no longer a poet. Their poems still take requests, the editor can still pass one to them, nobody is warned, and they get no mail about those if they come back. The desk could close such poems, and let the editor decline what's left.
5. **Who counts as one applicant?** One account. The desk can't tell that two accounts are the same person, so four accounts at ann+1@, ann+2@ and so on can each be granted a quarter of a poem. A poem's page shows the editor and the poet what all applicants hold together, but the screen where they decide doesn't. It could, or the editor could join accounts together.
6. **Can a poem that was listed wrongly be put right?** Not once it's been asked for, even if that request was withdrawn or declined. If 40 lines were entered as 400, and someone asked for line 400, the length stays, and a share of 10% is the whole poem. The wrong poet stays too, and goes on seeing and deciding its requests. The editor can lower the share, or close the poem and list it afresh, which forgets earlier grants. The desk could let only grants and waiting requests hold a length or a poet in place.
7. **Should a permission keep the names that it was granted in?** It shows names and titles as they are now, so a misspelling can be mended. But retitling a poem or renaming an applicant then makes an old letter read as one for another poem or person. A grant could save its own copy of them.
8. **What if someone floods the desk?** Anyone can join and make 100 requests a day, each of which sends mail. They stay on the desk even if the account is disabled, until each is declined. Disabling could close them all.

## Rules that must always hold
1. A line counts once for an applicant, however often they ask for it.
2. An editor's grant never leaves an applicant holding more than the poem's free share, even if two requests are granted at the same moment.
3. Only the poem's poet decides a request that's beyond the share, or that the editor has passed to them. Only an editor decides any other.
4. A grant has no line that wasn't asked for, and is never changed or removed. So it can't be widened.
5. Nobody changes what a request asks for, and one that's been decided or withdrawn stays so.
6. A request is made in its applicant's own name, and only they can withdraw it. Nobody decides their own.
7. A request is seen only by its applicant, the poem's poet and the editors.
8. Comments stay between the poem's poet and the editors. An applicant can't tell that there are any.
9. Only an editor lists a poem, or changes its details or its share.
10. Every request is for lines that its poem has, and a poem that's been asked for keeps its poet.
11. A poet's poem is listed only once, since a second listing would have a free share of its own.
12. A decision records who made it, when, and the share that applied.
13. Someone who stops being a poet no longer sees, decides or comments on their poems' requests, unless they're an editor.
14. Mail about a request goes only to someone who may see it at the time that it's sent.
15. A name, a title, a collection or a publication can't garble the sentence that it's in. So it's refused if it has a line break, a control character or a change of direction, or if none of it can be seen.

### Who may see and do what
| | Applicant | Poet | Editor |
|-|-|-|-|
| See the poems and their shares | Yes | Yes | Yes |
| List and edit poems, invite people and give roles | | | Yes |
| Ask for lines | Yes | Of other poets' poems | |
| See a request | Their own | Their own, and those for their poems | All |
| Grant or decline | | For their poems, beyond the share or when asked | Within the share |
| Read and write comments | | On requests for their poems | On all but their own |

## Other rules that a user would notice
- Anyone who joins is an applicant. An editor invites poets and other editors, and can be a poem's poet too.
- Each poem has its own share, in whole percent. It's rounded down to whole lines, so 10% of 19 lines is 1 line.
- Only granted lines count. Waiting, declined and withdrawn requests don't.
- Who decides a waiting request is worked out afresh, so granting one can send the same applicant's other requests to the poet.
- Whoever decides can grant just some of the lines. The editor can't trim a larger request to fit the share, since that one is the poet's.
- A decision can carry a note, which the applicant does see. A refusal has to have one.
- A poem has up to 10,000 lines, and the desk never stores its text.
- A poet's poems have different titles. Capitals, the width of a space, the style of a quotation mark or a dash, and characters that can't be seen make no difference, but accents and other punctuation do.
- A poem is never deleted. Closing it stops new requests, and leaves the waiting ones to be decided.
- A request's lines are typed in up to 2,000 characters, not counting spaces.
- An applicant can make 100 requests in 24 hours, and can't repeat one that's still waiting.
- Comments can't be edited or deleted.
- Mail tells whoever a request has come to, tells its applicant of the answer, and tells the poet and the editors of each other's comments. It never quotes a comment or a note.
- Only an editor changes a name, since permissions are made out by name.
- An invitation can't be withdrawn once its poet has poems in the catalog.
