# Permission to Quote

A poetry press's permissions desk. It adds up the lines that each applicant has been allowed to quote, so small requests can't quietly become a whole poem.

- **Applicants** join, pick lines of a poem, and see them drawn on a bar with their earlier grants. A grant is a letter that they can print, and whose wording stays as it was granted.
- **Editors** list the poems, set each one's free share, and decide the requests within it. On their first screen they can tick up to 100 of those, and grant them at once. A tick leaves one that would complete a poem, or that's marked for having lines which the poet declined or has been passed. Editors can decline a larger request if its poet has left, or after 60 days. They also record each payment, and say how fees are paid, a change to which is mailed to the other editors.
- **Poets** decide the larger requests for their own poems, and talk them over with the editors in private. They can grant lines free, or offer them for a fee, in which case permission waits for the payment. They're told of each change to a poem's title, length or share.

NOTES.md has the rules.

## What the desk can't do
- **It takes no money.** An editor records a payment that was made elsewhere, and it has to be exactly the fee, in dollars. There are no part payments, refunds or other currencies, and a payment that's recorded by mistake can't be undone.
- **It can't know who is behind an account,** so one account is one applicant, and someone with several has a free share for each. A waiting request's screen tells the poet and the editors what all applicants would hold together, and warns them if that's the whole poem. That doesn't stop the grant, and leaves out other waiting requests.
- **It keeps only the last of a poem from a tick.** Ticks can still grant all but one of its lines, with no warning. Lines on offer count as gone, so once every line is granted or on offer, ticks grant its lines as usual.
- **It can't tell when a new request is really an old one.** It marks a request that has a line which the poet declined for that applicant, or which was passed on for them and still waits, and a tick leaves it. The editor can still grant it on its own screen, and the poet isn't told. There's no mark for another account, for other lines, or once a request that was passed on is withdrawn. Nor is there for lines that the poet left out of a grant, offered for a fee, or has to decide only because they're beyond the share.
- **It refuses only an exact repeat** of a request that's waiting or on offer: the same lines, for a book whose title is the same as poems' titles are. A line more or fewer makes a new request, and so does a subtitle, a full stop, or a space that joins or splits a word.
- **It can't tell whether a name is real.** A name or a book's title needs just one letter or digit that can be seen, so "x" will do. It goes by Unicode and a list of four blank characters, and can't know what a font leaves undrawn. A blank name or book that was saved earlier stays, and a new letter would have it too, so rename that person or decline the request.
- **It knows a poem only by its poet and title.** Capitals, dotted and dotless i, extra spaces, unseen characters, and the style of quotation marks and dashes don't make another title. Any other difference does, such as an accent, a comma, a space that joins or splits a word, or a look-alike letter from another alphabet. A poem that was listed twice before its titles counted as the same stays so, with a share for each, until an editor closes one.
- **It can't change the poet of a poem that's been asked for.** If a poem was listed under the wrong poet, close that listing and list the poem afresh. Its grants don't carry over: their letters stand, but they don't count toward the new listing's share.

## Starting it
    ADMIN_EMAIL=you@example.com ADMIN_PASSWORD=a-long-password stet run --watch

Open http://127.0.0.1:8081, and sign in with those as the first editor. Under People, set your own name and invite a poet. Then list their poems under Poems, and say how to pay under Fees. Mail is printed instead of being sent, so look there for invitations and codes to join. The server also starts with no settings, but then has no editor. `stet run --watch` and the tests need Node 22.15 or later, the tests of a printed letter and offer need Chromium, and test/full_size.py and test/upgrade.py need Python 3.9 or later.

    stet prove              # proves the claims
    stet test --scripts     # runs the tests, and tries the built server
    stet accept             # records the saved types, after they change
    stet release            # writes a release of the server, with the page in it, to out/

## What's proved
The proofs are about the server, and mostly say what it can never do. That it saves what was typed, that it lets people do what they may, and all that the page shows are only tested.

### Every change
These hold for every change to the desk's data, including any kind that's added later, and are also checked on each write (src/rules.stet).

**The free share, and who decides**
- Only a poem's poet can grant an applicant more than the free share that it has at the time, with or without a fee. After an editor's grant, the lines that they hold and have on offer are within it, each counted once, even if two requests are decided at the same moment.
- Only the poet grants or offers a request that's beyond the share or was passed on, however long it has waited. An editor can decline it in their place, but only if the poet has left or it's at least 60 days old. A poet has left if they're disabled or no longer a poet, and an editor can't then pass a request to them.
- Any other request is decided only by an editor. Nobody decides their own.
- Someone who is neither a poet nor an editor any longer can't decide, offer, cancel or comment.

**Requests and grants**
- Only its applicant makes or withdraws a request, and nothing in it changes but its status. Editors can't ask, nor can the poem's own poet, and nobody can ask for a closed poem.
- Nobody makes a request while they have one waiting or on offer for the same lines and the same book. Which titles count as the same is only tested.
- A grant or an offer has only lines that were asked for. A grant is never changed or removed.
- A grant, an offer, a refusal or a cancellation records who made it, when, and the poem's share at that moment.
- Each grant keeps the title, the collection and the names of the applicant, the poet and the decider as they were then.

**Offers and payments**
- An offer is made only if its lines, with those that the applicant holds or has on offer, come to more than the free share.
- An offer's lines, fee and note never change, and are kept however it ends.
- An offer becomes a grant only when exactly its fee is recorded as paid, and only once. The grant has the offer's lines and note, its poet's name and the time that the payment was recorded. No other grant has a payment.
- Only an editor who isn't the applicant records a payment, and the desk keeps who did and when. Only an editor changes how to pay.
- An unpaid offer ends only if its applicant withdraws, or if it's cancelled once it's 30 days old, by the poet or by an editor who isn't the applicant.

**Poems, names and comments**
- Only an editor changes a poem, or anyone's name.
- A poem's title, length or share never changes without a record of who, when, from what and to what. No record is changed or removed.
- A poem can't be shortened to lose a line that's granted, on offer or waited for.
- A poem that's been asked for keeps its poet. Finding whether it's been asked for is only tested.
- No poem is listed, retitled or given to another poet so that it has the same poet and title as another. Which titles count as the same is only tested.
- A new name, title, collection or book's title is saved only if it passes a check for text that would garble a letter or can't be seen. A name or a book's title has to pass one for a visible letter or digit too. Those checks are only tested, the second on every character.
- Only the poem's poet and the editors add comments to a request, and nobody changes one. That each is signed by its author is only tested.

### Granting several requests at once
All of the above holds for this too, and so does the following (src/batches.stet).
- Only the requests that the server was sent as ticked are granted, and no other changes. Each was waiting, and is granted for exactly the lines that it asked for, in that editor's name, with their note and with a letter.
- A tick never completes a poem. If one had a line that nobody held or had on offer, it still has.
- A tick never grants a request that shares a line with one of its applicant's for that poem which the poet declined, or which was passed on and still waits.
- The reply lists every ticked request exactly once, and says truly whether that call granted it or left it as it was.

It's only tested that the oldest goes first, that every request which can be granted is, and that one which can't is given the right reason, poem, applicant and book.

### Who can read what
- A request can be read by its applicant, its poem's poet and the editors, and by nobody else. Its tally has exactly the lines that its applicant holds of the poem and has on offer.
- Its comments can be read only by the poet and the editors, and never by its applicant. That none is left out is only tested.
- A poem's recorded changes can all be read by its poet and the editors, and by nobody else. Their wording and order are only tested.
- Only the poet and the editors are told what all applicants would hold together. That's exactly the lines that the waiting request asks for, with those that anyone holds or has on offer.
- Only editors are given a mark. A request that's with the editor has one exactly when it shares a line with one of its applicant's for that poem which the poet declined, or which was passed on and still waits. The mark names the newest of those, going by their ids, and says truly which kind it is.
- Nothing that someone looks up depends on a request, a comment or a recorded change that they may not read. That includes error messages, and goes for former poets too. So it tells an applicant nothing of other people's grants, offers or fees (src/privacy.stet).
- Before each try at sending a mail about a request, a poem or how to pay, the server checks that its recipient isn't disabled. It also checks that they may read that request or that poem's changes, or for how to pay, that they're an editor. Who is picked to get a mail, what it says and its address are only tested, so it isn't proved that an applicant is never mailed about a comment.

That covers looking up the desk, the catalog, requests, holdings, fees, comments and a poem's changes. It doesn't cover how long that takes, people's accounts, or the server's reply when someone makes a change. The tallies, totals and marks are proved as they're worked out, and that each screen is then sent the right ones is only tested. New code that reads requests won't compile until it's listed in src/main.stet, and needs a proof of its own.

### Sums
- Lines are counted and combined rightly, however their passages overlap. The free share is rounded down, and short of 100% is never the whole poem.
- On the fees screen, the paid and unpaid totals together are exactly the sum of their fees. Which fees those are, and which count as paid, is only tested.

### What the proofs take on trust
- **Stet's store, and its word for who is signed in and with what role.** That only an editor gives roles is only tested.
- **That each account is a different applicant.**
- **The editors.** The proofs go by each poem's poet, share, length and title as an editor has set them, and by an editor's word that a fee was paid. So an editor can raise a share to grant more, which leaves a record. They can also make themselves the poet of a poem that nobody has asked for yet, which leaves none.
- **Data from earlier releases.** A start checks only that its requests, offers and grants have the lines that they should, and gives each grant its wording. So it may have a poem listed twice, a repeated request or a blank name.

They say nothing of a call that panics or runs out of memory.

## What's only tested
- That a mutation's reply gives away no comment, request or offer. These tests compare every reply with the secret and without it, for comments, requests, grants, offers, payments, refusals and notes. The outsiders are the applicant (for a comment), another applicant, another poet and a former poet.
- That a grant or an offer has the lines that were typed, that a fee or a payment is the amount that was typed, that whoever may do something gets it saved, and that the queries show the right figures. src/scenes/model.tests compares the server with a plain model, over two poems and five people, with every kind of answer, with marks, with several requests granted at once, and with new shares, lengths and roles, disabled accounts and passing days.
- That a refusal or a cancellation has a note.
- That data from earlier versions opens, that every grant in it has its wording after the first start and reads as it did, and that its twin listings, repeats and blank titles can still be edited or decided (test/upgrade.py).
- That only an editor puts a name to someone else's new account. That's also checked on each write.
- Accounts, mail, races, lost replies, crashes, and all that the page shows, including the letter and the offer.
- The built server with 3,540 requests, of which 1,020 get offers, and a poem of 10,000 lines that one applicant is granted 100 times. Granting 100 requests at once takes 0.01 s, or 0.2 s if each has 400 passages of one poem. Each tick goes through all of its poem's grants, so timed by hand, that grows to 1 s once the poem has 1,000 such grants. Lists aren't paged on the server, and each row carries all the passages that its applicant holds or has on offer. So it isn't meant for tens of thousands of requests, or for hundreds by someone who holds thousands of separate passages. The desk also draws every passage of every waiting request and standing offer. Timed by hand in Chromium before there were offers, 100 requests for all of that poem take 0.2 s to open, 100 of 500 passages each take 1.5 s, and 90 by someone who holds nearly 4,000 passages take over 10 s. The desk depends on the time and on accounts, so while it's showing, the server works it out every 2 seconds. At full size that takes about 0.1 s.

## The code
- share/ has the arithmetic of lines and fees, and the words of a mark, which the server and the page both use.
- src/ is the server. Start with records.stet, rules.stet and access.stet. privacy.stet, alike.stet and batch_lemmas.stet are only proofs. src/scenes/ tests the page as each kind of person.
- site/ is the page, which starts in site/src/app.stet.
- package.stet limits what the server and the page can access.

The page uses Stet's look, data_table, dialog, toasts, tabs, menus, tooltips, combobox, relative_time, avatar and icons. It leaves range_slider, which picks one range where a request can have several passages, and MultiSelect, since a chip for each line would be slower to use than "1-4, 9". Requests and holdings beside a screen's main part are short lists, and not tables. So is the list of ticked requests that weren't granted. The tick boxes don't use data_table's selection, since they're on the desk's cards, and only some of those can be ticked.

## Putting it online
Stet's pages are experimental.

Back up before upgrading. A version that didn't mail changes to how to pay can't read such a mail that's still queued. One from before fees refuses data that has them, and one whose letters didn't keep their wording refuses the data after this one's first start.

For a hosting service, run `stet release --verify --target x86_64-linux-gnu` and then `stet deploy docker`, which adds a Dockerfile and out/backup. Ship everything in out/, and give it these settings. `stet doc DEPLOY BACKUPS` has the rest.
- HOST=0.0.0.0 serves other machines, and PORT is 8080 by default. HOSTS lists the names that people call it by, separated by commas, such as notes.example.com or a router's nas.lan or nas.fritz.box. The server refuses any other, apart from an address or a local name such as localhost.
- STET_BEHIND_PROXY=https says that a proxy in front of it handles TLS. With no proxy, as on a local network, set it to `none`. Passwords and cookies then travel unencrypted.
- DATA is the folder that it saves in, which has to be on a disk that lasts. After the first start, set DATA_THERE=1, so that it won't start empty if that disk is missing. Back it up with `out/backup --from FOLDER --to NEW_FOLDER`, and never with cp.
- ADMIN_EMAIL and ADMIN_PASSWORD add an editor. Use an address that's yours, since its mail can reset the password. If no editor can sign in, a new address adds another. Editors can demote or disable each other.
- SMTP is the mail relay's HOST:PORT, and SMTP_LOGIN is user:password@HOST if it needs a login. MAIL_FROM is the sender's address, and SITE_URL is where a mail's links lead. Without mail, nobody can join or be invited, and nobody is told of requests.
