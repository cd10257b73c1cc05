# Permission to Quote

A poetry press's permissions desk. It adds up the lines that each applicant has been allowed to quote, so small requests can't quietly become a whole poem.

- **Applicants** join, pick lines of a poem, and see them drawn on a bar with their earlier grants. A grant is a letter that they can print, and whose wording stays as it was granted.
- **Editors** list the poems, set each one's free share, and decide the requests within it. On their first screen they can tick up to 100 of those, and grant them at once. They can decline a larger one if its poet has left, or after 60 days. They also record each payment, and say how fees are paid, a change to which is mailed to the other editors.
- **Poets** decide the larger requests for their own poems, and talk them over with the editors in private. They can grant lines free, or offer them for a fee, in which case permission waits for the payment. They're told of each change to a poem's title, length or share.

NOTES.md has the rules, and the questions that are still open.

## What the desk can't do
- **It takes no money.** An editor records a payment that was made elsewhere, and it has to be exactly the fee, in dollars. There are no part payments, refunds or other currencies, and a payment that's recorded by mistake can't be undone.
- **It can't know who is behind an account,** so one account is one applicant, and someone with several has a free share for each. A waiting request's screen tells the poet and the editors what all applicants would hold together, and warns them if that's the whole poem. It doesn't stop the grant.
- **It can't change the poet of a poem that's been asked for.** If a poem was listed under the wrong poet, close that listing and list the poem afresh. Its grants don't carry over: their letters stand, but they don't count toward the new listing's share.

## Starting it
    ADMIN_EMAIL=you@example.com ADMIN_PASSWORD=a-long-password stet run --watch

Open http://127.0.0.1:8081, and sign in with those as the first editor. Under People, set your own name and invite a poet. Then list their poems under Poems, and say how to pay under Fees. Mail is printed instead of being sent, so look there for invitations and codes to join. The server also starts with no settings, but then has no editor. `stet run --watch` and the tests need Node 22.15 or later, the tests of a printed letter and offer need Chromium, and test/full_size.py and test/upgrade.py need Python 3.9 or later.

    stet prove              # proves the claims
    stet test --scripts     # runs the tests, and tries the built server
    stet accept             # records the saved types, after they change
    stet release            # writes a release of the server, with the page in it, to out/

## What's proved
These are proved for every mutation, including any that's added later, and are also checked on each write (src/rules.stet):
- Only a poem's poet can grant an applicant more than the free share that it has at the time, whether free or by an offer that's then paid. After any other grant, the lines that they hold and have on offer come to no more than that, with each counted once, even if two requests are decided at the same moment.
- A request beyond the share, or one that was passed on, is granted or offered only by its poem's poet, however long it has waited. Until it's offered, nobody else declines it but an editor, as an editor, and then only if the poet is disabled or no longer a poet, or it's at least 60 days old. None is passed to a poet who has left in that way.
- Any other request is decided only by an editor. Nobody decides their own, and only its applicant makes or withdraws one.
- No offer is made whose lines, with those that the applicant holds or has on offer, are within the free share.
- An offer's lines, fee and note never change, and are kept however it ends. It becomes a grant only when exactly its fee is recorded as paid, only once, and for exactly its lines, with its note and in the name of the poet who made it. No other grant has a payment.
- Only an editor who isn't the applicant records a payment, which keeps who did and when. Only an editor changes how to pay.
- An offer ends in no other way than by its applicant's withdrawal, or by a cancellation once it's 30 days old, in the name of the poem's poet or of an editor who isn't the applicant.
- No request is made by an editor, by the poem's own poet, or for a poem that's closed.
- A poem has every line that's been granted, that's on offer or that a waiting request asks for, whatever is later done to its length.
- A grant or an offer has only lines that were asked for, and a grant is never changed or removed. Nothing in a request changes but its status.
- A grant, an offer, a refusal or a cancellation records who made it, when, and the poem's share at that moment. A paid grant is of the moment that its payment was recorded.
- Each grant is saved with the title, the collection and the three names of that moment, and that copy is never changed or removed. That the letter is drawn from it is only tested.
- A poem's title, length or share never changes without a record of who, when, from what and to what. No record is changed or removed.
- Only an editor changes a poem, or changes a name. A poem that's been asked for keeps its poet.
- No poem is saved with the same poet and title as another. Which titles count as the same is only tested.
- No name or title is saved that could garble a letter or a mail. Which characters do that is only tested.
- Only the poem's poet and the editors add comments to a request, and nobody changes one. That each is signed by its author is only tested.
- Someone who is no longer a poet or an editor can't decide, offer, cancel or comment.

These are proved of granting several requests at once (src/batches.stet):
- Only requests that the server was sent as ticked are granted. Each was waiting, and is granted for exactly the lines that it asked for, in that editor's name, with their note and with a letter. No other request changes.
- The reply names every ticked request exactly once, as granted or as left. Those that it calls granted were granted by that call, and those that it calls left are as they were.
- That the oldest goes first, that every request which can be granted is, and the reason that's given for one that can't, are only tested. So is that the page sends just what's ticked, and shows the reply.

These are proved of what people can read:
- No reply or refusal from the queries for the desk, the catalog, requests, holdings, fees, comments or a poem's changes depends on a request that the caller may not see, or on its grant, offer, fee, payment, letter, refusal or note. So those tell an applicant nothing of what others hold. Nor does one depend on a comment or a record of a change that they may not read. That goes for former poets too (src/privacy.stet). It covers the queries that are listed there, and not how long they take, or what they show of people's accounts. Another query can't use the functions that read requests until it's been listed in src/main.stet.
- The functions from which those queries get requests give each to exactly its applicant, its poem's poet and the editors, along with exactly the lines in that applicant's grants of the poem and, apart from those, in their standing offers.
- The only function that can open a comment gives a conversation to exactly the poem's poet and the editors, and never to the request's applicant. That it leaves no comment out is only tested.
- The function that reads a poem's records gives all of them to its poet and the editors, and none to anyone else. How they're worded and ordered is only tested.
- The function that adds up all applicants answers just the poet and the editors, for a waiting request, with exactly the lines that it asks for or that anyone has been granted or has on offer.
- Each try at sending a notice first checks that its recipient isn't disabled, and may see its request or its poem's records, or is an editor if it's about how to pay. What it says, and that it goes to their address, is only tested.
- Each paid and unpaid total on the fees screen adds up with the other to exactly the fees that it's worked out from. Which fees those are, and which count as paid, is only tested.
- Lines are counted and combined rightly, however their passages overlap. The free share is rounded down, and short of 100% is never the whole poem.

The proofs take on trust Stet's store, and its word for who is signed in and with what role. They count each account as an applicant, and go by each poem's share, length and title as the editor has set them, and by an editor's word that a fee was paid. So they don't stop an editor from raising a share to grant more, though that leaves a record. They say nothing of a call that panics or runs out of memory. They're about this release's changes. Of the rows that an earlier one saved, a start checks only that requests, offers and grants have the lines that they should, and gives each grant its wording.

## What's only tested
- That a mutation's reply gives away no comment, request or offer. These tests compare every reply with the secret and without it, for comments, requests, grants, offers, payments, refusals and notes. The outsiders are the applicant (for a comment), another applicant, another poet and a former poet.
- That a grant or an offer has the lines that were typed, that a fee or a payment is the amount that was typed, that whoever may do something gets it saved, and that the queries show the right figures. src/scenes/model.tests compares the server with a plain model, over two poems and five people, with every kind of answer, with several requests granted at once, and with new shares, lengths and roles, disabled accounts and passing days.
- That a refusal or a cancellation has a note, and that a request which is waiting or on offer isn't repeated.
- That data from earlier versions opens, and that every grant in it has its wording after the first start (test/upgrade.py).
- That only an editor puts a name to someone else's new account. That's also checked on each write.
- Accounts, mail, races, lost replies, crashes, and all that the page shows, including the letter and the offer.
- The built server with 3,440 requests, of which 1,020 get offers, and a poem of 10,000 lines that one applicant is granted 100 times. Granting 100 requests at once takes 0.01 s, or 0.2 s if each has 400 passages of one poem. Lists aren't paged on the server, and each row carries all the passages that its applicant holds or has on offer. So it isn't meant for tens of thousands of requests, or for hundreds by someone who holds thousands of separate passages. The desk also draws every passage of every waiting request and standing offer. Timed by hand in Chromium before there were offers, 100 requests for all of that poem take 0.2 s to open, 100 of 500 passages each take 1.5 s, and 90 by someone who holds nearly 4,000 passages take over 10 s. The desk depends on the time and on accounts, so while it's showing, the server works it out every 2 seconds. At full size that takes under 0.1 s.

## The code
- share/ has the arithmetic of lines and fees, which the server and the page both use.
- src/ is the server. Start with records.stet, rules.stet and access.stet. privacy.stet, alike.stet and batch_lemmas.stet are only proofs. src/scenes/ tests the page as each kind of person.
- site/ is the page, which starts in site/src/app.stet.
- package.stet limits what the server and the page can access.

The page uses Stet's look, data_table, dialog, toasts, tabs, menus, tooltips, combobox, relative_time, avatar and icons. It leaves range_slider, which picks one range where a request can have several passages, and MultiSelect, since a chip for each line would be slower to use than "1-4, 9". Requests and holdings beside a screen's main part are short lists, and not tables. So is the list of ticked requests that weren't granted. The tick boxes don't use data_table's selection, since they're on the desk's cards, and only some of those can be ticked.

## Putting it online
Stet's pages are experimental.

Back up before upgrading. A version that didn't mail changes to how to pay can't read such a mail that's still queued. One from before fees refuses data that has them, and one whose letters didn't keep their wording refuses the data after this one's first start.

For a hosting service, run `stet release --verify --target x86_64-linux-gnu` and then `stet deploy docker`, which adds a Dockerfile and out/backup. Ship everything in out/, and give it these settings. `stet doc DEPLOY BACKUPS` has the rest.
- HOST=0.0.0.0 serves other machines, and PORT is 8080 by default. HOSTS lists the names that people call it by, separated by commas, such as notes.example.com or a router's nas.lan or nas.fritz.box. The server refuses any other, apart from an address or a local name such as localhost.
- STET_BEHIND_PROXY=https says that a proxy in front of it handles TLS. With no proxy, as on a local network, set it to `none`. Passwords and cookies then travel unencrypted.
- DATA is the folder that it saves in, which has to be on a disk that lasts. After the first start, set DATA_THERE=1, so that it won't start empty if that disk is missing. Back it up with `out/backup --from FOLDER --to NEW_FOLDER`, and never with cp.
- ADMIN_EMAIL and ADMIN_PASSWORD add an editor. Use an address that's yours, since its mail can reset the password. If no editor can sign in, a new address adds another. Editors can demote or disable each other.
- SMTP is the mail relay's HOST:PORT, and SMTP_LOGIN is user:password@HOST if it needs a login. MAIL_FROM is the sender's address, and SITE_URL is where a mail's links lead. Without mail, nobody can join or be invited, and nobody is told of requests.
