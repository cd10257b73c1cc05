# Permission to Quote

This is a permissions desk for a small poetry press, where people ask to reprint particular lines of a poem. Each poem has a share that may be quoted free. The desk adds up the lines that each applicant has been allowed to quote, so small requests can't quietly become a whole poem.

- **Applicants** join by themselves and ask for lines, which they see on a bar with their earlier grants. A grant is a letter that they can print.
- **Editors** invite the poets, list the poems, set each one's free share, and decide the requests within it. They can pass one to the poet, or tick up to 100 and grant them at once as a batch. They also say how fees are paid, and record each payment.
- **Poets** decide the larger requests for their own poems, and talk them over with the editors in private. They can grant lines free, or offer them for a fee, in which case permission waits for the payment.

NOTES.md has the rules in full.

## Starting it
You need Stet, and Node 22.15 or later. Run this in the project's folder:

    ADMIN_EMAIL=editor@example.com ADMIN_PASSWORD=a-long-password stet run

Once it says that it's listening, open http://127.0.0.1:8080. That email address and password are the first editor's, and the desk saves its data in the folder data/. It prints each mail in the terminal instead of sending it, on lines that say `mail:`, so look there for invitations and codes to join.

## An example
This starts from an empty desk, and you play each person in turn. To sign out, press your name at the top right, and then **Sign out**.

1. Sign in as the editor. Type `editor@example.com` under **Email** and `a-long-password` under **Password**, and press **Sign in**.
2. Invite a poet. Press **People** and then **Invite someone**. Type `Pia` under **Their name** and `pia@example.com` under **Their email**, leave **Their role** as poet, and press **Invite**.
3. List her poem. Press **Poems** and then **List a poem**. Type `Salt` under **Title**, and choose Pia under **Poet**. Type `40` under **Length in lines** and `25` under **Free share (%)**. The form says "You can grant each applicant 10 lines in all." Press **List it**.
4. Sign out, and join as an applicant. Press **Create an account**. Type `ann@example.com` under **Email**, `Ann` under **Name** and `a-long-password` under **Password**, and press **Join**. Copy the code from the mail "Your code to join" in the terminal to **Code**, and press **Join** again.
5. Make Ann's first request. Press **Ask for lines** and then **Salt**. Type `1-6` under **Which lines?** and `Sea Poems` under **Title of the book or course**, and press **Send to the editor**.
6. Sign out, and sign in as the editor. The request is under **For you to decide**. Press **Salt**, then **Grant 6 lines**, and then **Grant permission**. The request becomes a letter, which reads "Ann may reprint lines 1–6 of “Salt” by Pia, in Sea Poems."
7. Sign out, sign in as Ann, and make a second request. Press **Ask for lines** and then **Salt**. Type `5-12` under **Which lines?** and `Shore Poems` under **Title of the book or course**. Lines 5 and 6 count only once, so the form shows 6 under **Already granted**, 6 under **New lines** and 12 under **Together**. That's more than the 10 under **Free share**, so the button now says **Send to Pia**. Press it, and the request's screen says "With the poet".
8. To see it as Pia, open the link from the mail "You're invited" in the terminal, without its quotation marks. Type `a-long-password` under **Password**, and press **Set password** and then **Sign in with it**. Sign in as `pia@example.com`, and the request is under **For you to decide**.

At a real press, the first editor should also change their name under People, since it goes on their letters, and say how to pay under Fees.

## Limits

### Who is asking
- **The desk can't know who is behind an account,** so one account is one applicant, and someone with several has a free share for each. A waiting request's screen tells the poet and the editors what all applicants would hold together, and warns them if that's the whole poem. That doesn't stop the grant, and leaves out other waiting requests.
- **It can't tell whether a name is real.** A name or a book's title needs just one letter or digit that can be seen, so "x" will do. It goes by Unicode and a list of four blank characters, and can't know what a font leaves undrawn. A blank name or book that an earlier release saved stays, and a new letter would have it too, so rename that person or decline the request.
- **A name can be a whole sentence,** which the letter prints in its own type. Read the name before you grant.
- **Someone who is invited gets mail, and can be passed requests, before accepting.** So check the address before you invite them.

### Requests
- **The desk keeps only the last of a poem from a batch.** A batch can still grant all but one of its lines, with no warning. Lines on offer count as gone, so once every line is granted or on offer, a batch grants its lines as usual.
- **It can't tell when a new request is really an old one.** It marks a request that has a line which the poet declined for that applicant, or which was passed on for them and still waits, and a batch leaves it. The editor can still grant it on its own screen, and the poet isn't told. There's no mark for another account, for other lines, or once a request that was passed on is withdrawn. Nor is there for lines that the poet left out of a grant, offered for a fee, or has to decide only because they're beyond the share.
- **It refuses only an exact repeat** of a request that's waiting or on offer, which is one for the same lines and a book with the same title. A line more or fewer makes a new request, and so does a subtitle, a full stop, or a space that joins or splits a word. So "SeaPoems" is a different book from "Sea Poems".
- **A comma always separates line numbers,** so "1,001-1,010" is read as lines 1 and 10. Type "1001-1010" instead.
- **A reload while the Decline tab is showing drops a half-written grant.** So does one while Offer for a fee is showing.
- **A letter's date is in its reader's time zone,** so two readers may see different dates.

### Poems
- **The desk knows a poem only by its poet and title,** and never stores its text. Capitals, dotted and dotless i, extra spaces, unseen characters, and the style of quotation marks and dashes don't make another title. Any other difference does, such as an accent, a comma, a space that joins or splits a word, or a look-alike letter from another alphabet. A poem that an earlier release listed twice stays so, with a share for each, until an editor closes one.
- **It can't change the poet of a poem that's been asked for.** If a poem was listed under the wrong poet, close that listing and list the poem afresh. Its grants don't carry over: their letters stand, but they don't count toward the new listing's share.

### Fees
- **The desk takes no money.** An editor records a payment that was made elsewhere, and it has to be exactly the fee, in dollars. There are no part payments, refunds or other currencies, and a payment that's recorded by mistake can't be undone.
- **A payment can't be recorded once its applicant has withdrawn.**
- **Searching the fees for "$1,250.00" finds nothing,** though "1,250" does.

### Size
- **The desk suits a few thousand requests,** and poems of up to 10,000 lines. Its lists aren't paged on the server, so it isn't meant for tens of thousands of requests.
- **Requests with hundreds of separate passages slow it down.** The first screen can take over 10 seconds to open if many requests wait from someone who holds thousands of them.

## What's proved
What's proved holds for every input, where a test tries only some. The proofs are about the server, and mostly say what it can never do. It's only tested that the server saves what was typed, that it lets people do what they may, and that the page shows the right things.

### Every change
These hold for every change to the desk's data, including any kind that's added later, and are also checked on each write (src/rules.stet).

**The free share, and who decides**
- Only a poem's poet can grant an applicant more than the free share that it has at the time, with or without a fee. After an editor's grant, the lines that they hold and have on offer are within it, each counted once, even if two requests are decided at the same moment.
- Only the poet grants or offers a request that's beyond the share or was passed on, however long it has waited. An editor can decline it in their place, but only if the poet has left or it's at least 60 days old. A poet has left if they're disabled or no longer a poet, and an editor can't then pass a request to them.
- Any other request is decided only by an editor. Nobody decides their own.
- Someone who is neither a poet nor an editor any longer can't decide, offer, cancel or comment.

**Requests and grants**
- Only its applicant makes or withdraws a request, and nothing in it changes but its status. Editors can't ask, nor can the poem's own poet, and nobody can ask for a closed poem.
- Nobody makes a request while they have one waiting or on offer for the same lines and the same book. Which titles count as the same is only tested.
- A grant or an offer has only lines that were asked for. A grant is never changed or removed.
- A grant, an offer, a refusal or a cancellation records who made it, when, and the poem's share at that moment.
- Each grant keeps the title, the collection and the names of the applicant, the poet and the decider as they were then.

**Offers and payments**
- An offer is made only if its lines, with those that the applicant holds or has on offer, come to more than the free share.
- An offer's lines, fee and note never change, and are kept however it ends.
- An offer becomes a grant only when exactly its fee is recorded as paid, and only once. The grant has the offer's lines and note, its poet's name and the time that the payment was recorded. No other grant has a payment.
- Only an editor who isn't the applicant records a payment, and the desk keeps who did and when. Only an editor changes how to pay.
- An unpaid offer ends only if its applicant withdraws, or if it's cancelled once it's 30 days old, by the poet or by an editor who isn't the applicant.

**Poems, names and comments**
- Only an editor changes a poem, or anyone's name.
- A poem's title, length or share never changes without a record of who, when, from what and to what. No record is changed or removed.
- A poem can't be shortened to lose a line that's granted, on offer or waited for.
- A poem that's been asked for keeps its poet. Finding whether it's been asked for is only tested.
- No poem is listed, retitled or given to another poet so that it has the same poet and title as another. Which titles count as the same is only tested.
- A new name, title, collection or book's title is saved only if it passes a check for text that would garble a letter or can't be seen. A name or a book's title has to pass one for a visible letter or digit too. Those checks are only tested, the second on every character.
- Only the poem's poet and the editors add comments to a request, and nobody changes one. That each is signed by its author is only tested.

### Granting a batch
All of the above holds for a batch too, and so does the following (src/batches.stet).
- Only the requests that the server was sent as ticked are granted, and no other changes. Each was waiting, and is granted for exactly the lines that it asked for, in that editor's name, with their note and with a letter.
- A batch never completes a poem. If one had a line that nobody held or had on offer, it still has.
- A batch never grants a request that shares a line with one of its applicant's for that poem which the poet declined, or which was passed on and still waits.
- The reply lists every ticked request exactly once, and says truly whether that call granted it or left it as it was.

It's only tested that the oldest goes first, that every request which can be granted is, and that one which can't is given the right reason, poem, applicant and book.

### Who can read what
- A request can be read by its applicant, its poem's poet and the editors, and by nobody else. Its tally has exactly the lines that its applicant holds of the poem and has on offer.
- Its comments can be read only by the poet and the editors, and never by its applicant. That none is left out is only tested.
- A poem's recorded changes can all be read by its poet and the editors, and by nobody else. Their wording and order are only tested.
- Only the poet and the editors are told what all applicants would hold together. That's exactly the lines that the waiting request asks for, with those that anyone holds or has on offer.
- Only editors are given a mark. A request that's with the editor has one exactly when it shares a line with one of its applicant's for that poem which the poet declined, or which was passed on and still waits. The mark names the newest of those, going by their ids, and says truly which kind it is.
- Nothing that someone looks up depends on a request, a comment or a recorded change that they may not read. That includes error messages, and goes for former poets too. So it tells an applicant nothing of other people's grants, offers or fees (src/privacy.stet).
- Before each try at sending a mail about a request, a poem or how to pay, the server checks that its recipient isn't disabled. It also checks that they may read that request or that poem's changes, or for how to pay, that they're an editor. Who is picked to get a mail, what it says and its address are only tested, so it isn't proved that an applicant is never mailed about a comment.

That covers looking up the desk, the catalog, requests, holdings, fees, comments and a poem's changes. It doesn't cover how long that takes, people's accounts, or the server's reply when someone makes a change. The tallies, totals and marks are proved as they're worked out, and that each screen is then sent the right ones is only tested. New code that reads requests won't compile until it's listed in src/main.stet, and needs a proof of its own.

### Sums
- Lines are counted and combined rightly, however their passages overlap. The free share is rounded down, and short of 100% is never the whole poem.
- On the fees screen, the paid and unpaid totals together are exactly the sum of their fees. Which fees those are, and which count as paid, is only tested.

### What the proofs take on trust
- **They trust Stet's store,** and its word for who is signed in and with what role. It's only tested that nobody but an editor gives roles.
- **They take each account for a different applicant.**
- **They trust the editors.** The proofs go by each poem's poet, share, length and title as an editor has set them, and by an editor's word that a fee was paid. So an editor can raise a share to grant more, which leaves a record. They can also make themselves the poet of a poem that nobody has asked for yet, which leaves none.
- **They trust the data that an earlier release saved.** A start checks only that its requests, offers and grants have the lines that they should, and gives each grant its wording. So that data may have a poem listed twice, a repeated request or a blank name.

The proofs say nothing of a call that panics or runs out of memory.

## What's only tested
Besides what's named above, these things are tested and not proved.
- The reply to a change gives away no comment, request or offer. The tests compare every reply with the secret and without it, for comments, requests, grants, offers, payments, refusals and notes. The outsiders are the applicant (for a comment), another applicant, another poet and a former poet.
- A grant or an offer has the lines that were typed, and a fee or a payment is the amount that was typed. Whoever may do something gets it saved, and each screen is sent the right figures. src/scenes/model.tests compares the server with a plain model, through every kind of answer, marks, batches, new shares, lengths and roles, disabled accounts and passing days.
- A refusal or a cancellation has a note.
- Only an editor puts a name to someone else's new account. That's also checked on each write.
- Accounts and mail work, and a race, a lost reply or a crash doesn't save a decision twice.
- The page shows what it should, including the letter and the offer. src/scenes/example.tests follows the example above.
- Data from earlier releases opens, and its letters read as they did. Its twin listings, repeats and blank titles can still be edited or decided (test/upgrade.py).
- The built server copes with 3,540 requests and a poem of 10,000 lines (test/full_size.py).

## Working on it
These commands run in the project's folder.

    stet run --watch        # serves the page at port 8081, and follows each edit
    stet prove              # proves the claims
    stet test --scripts     # runs the tests, and tries the built server
    stet accept             # records the saved types, after they change
    stet release            # writes a release of the server, with the page in it, to out/

With `--watch`, the links in mail still say 8080, so change them to 8081. The tests of a printed letter and offer need Chromium, and the scripts in test/ need Python 3.9 or later. AGENTS.md says what to keep in mind when you change the code.

- src/ is the server. Start with records.stet for what it saves, rules.stet for what no change may break, and access.stet for who may see and do what. privacy.stet, alike.stet and batch_lemmas.stet are only proofs.
- src/scenes/ tests the page as each kind of person, and src/helpers/ has what the tests share.
- site/ is the page, which starts in site/src/app.stet.
- share/ has what the server and the page both use, such as the arithmetic of lines and fees.
- package.stet limits what the server and the page can access.

The page uses Stet's look, data_table, dialog, toasts, tabs, menus, tooltips, combobox, relative_time, avatar and icons. It leaves range_slider, which picks one range where a request can have several passages, and MultiSelect, since a chip for each line would be slower to use than "1-4, 9". Requests and holdings beside a screen's main part are short lists, and not tables. So is the list of ticked requests that weren't granted. The tick boxes don't use data_table's selection, since they're on the desk's cards, and only some of those can be ticked.

## Putting it online
Stet's pages are experimental. Back up the data before you upgrade, since an older version may not be able to read what a newer one has saved.

For a hosting service, run `stet release --verify --target x86_64-linux-gnu` and then `stet deploy docker`, which adds a Dockerfile and out/backup. Ship everything in out/, and give it these settings. `stet doc DEPLOY BACKUPS` has the rest.
- HOST=0.0.0.0 serves other machines, and PORT is 8080 by default. HOSTS lists the names that people call it by, separated by commas, such as notes.example.com or a router's nas.lan or nas.fritz.box. The server refuses any other, apart from an address or a local name such as localhost.
- STET_BEHIND_PROXY=https says that a proxy in front of it handles TLS. With no proxy, as on a local network, set it to `none`. Passwords and cookies then travel unencrypted.
- DATA is the folder that it saves in, which has to be on a disk that lasts. After the first start, set DATA_THERE=1, so that it won't start empty if that disk is missing. Back it up with `out/backup --from FOLDER --to NEW_FOLDER`, and never with cp.
- ADMIN_EMAIL and ADMIN_PASSWORD add an editor. Use an address that's yours, since its mail can reset the password. If no editor can sign in, a new address adds another. Editors can demote or disable each other.
- SMTP is the mail relay's HOST:PORT, and SMTP_LOGIN is user:password@HOST if it needs a login. MAIL_FROM is the sender's address, and SITE_URL is where a mail's links lead. Without mail, nobody can join or be invited, and nobody is told of requests.
