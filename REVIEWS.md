# Reviews

The four bugs below have been fixed, and so has the swap of a kept color. The owner has settled that a waiting application never makes an offered design count as taken. The other points stand.

## 2027-01-09, at 868f43b
Two small bugs, both on the page. I found no wrong grant, no lost place, no lost saved data, and no reply to an applicant that carries another's pending design.

### What I tried
- **On the built server:** 12 applicants and 4 callers in the office filing, revising, sending offered designs and deciding at once, with five kills. Every acknowledged filing and grant was kept, and no grant was too close to another entry. Also requests that were under way as a role was taken away, invitations over other people's accounts, ADMIN_EMAIL set to an applicant's address, odd names and numbers out of range.
- **At 20,000 waiting and 5,000 entries:** the office's list took 1 s and a file 0.1 s. A search stayed under 0.1 s while three callers kept loading the list. I didn't try README.md's larger sizes.
- **In scenes:** a revision or a return under an open Approve dialog, also while a note was being saved; two tabs on one form; reloads, Back and outages with text typed; filing again after a lost reply; a demotion with a file open; bad addresses; and the longest names at a phone's width, in Chromium.

### Bugs
Both start from a new office at a standard of 2, with Vere's three gold stars on plain blue in the register.

**1. Advice is sent without a design that the researcher attached, and they aren't told.**
- *Input.* Ann files Vere's design, keeping the background, the emblem and the number. A researcher opens her file, picks "Change the pattern to chevron and the emblem color to silver", presses Return with advice, and types "Take the chevron that I attach." Cy files three silver stars on red, divided by a chevron. Three seconds later the researcher presses Return it.
- *Right answer.* The press is stopped, and the researcher is told that a design which they chose can't be attached now. That's what happens if they press before the page has heard of Cy's application. A return can't be undone, and its advice never changes.
- *What it did.* The shield left the form with no message, and the first press went through. Ann's application was returned with "Take the chevron that I attach." and no design.

**2. When two people's changes to a design collide, the form shows a design that it won't save, and then loses the unsaved choices.**
- *Input.* Two researchers open Correct on Vere's entry. The second chooses a silver emblem, keys and five. The first chooses a silver background and saves. Five seconds later, the second presses Save the correction, and then chooses a red emblem.
- *Right answer.* The second is told that the entry has changed, and keeps their keys and their five, as happens when the two changes don't end in the same color. A refusal should be true of the design on the screen.
- *What it did.* Their form changed to "Three gold stars on silver" with no message. Save was refused, each time, with "An emblem can't be the color of its background", though it showed gold on silver. Choosing red gave "Three red stars on silver", so the keys and the five were gone. The revising form does the same in two tabs, where it also says "While the design stays as it is, you keep your place in line."

### For the owner to decide
I saw each of these. They follow the rules as they're written, or come from the server library, but could hurt someone.
- **An applicant can test a guess at a pending design.** At a standard of 1, Ann is waiting with three gold stars on blue. Bo files the same, and then something else. His second is approved while his first can be neither approved nor returned, so he can infer that someone ahead has those arms. One account can make 100 such filings.
- **Advice with nothing attached is a hint too.** Bo files Vere's design with the marks of bug 1, and Ann files three silver stars on plain blue. Bo's own search suggests six designs, and the researcher can attach none of them.
- **"Still free" can lead straight to a wait.** Ann and Bo are both offered the same design. After Ann sends it, Bo's screen still calls it free. He sends it, and has to wait behind her with no reason given. This is the open question in NOTES.md.
- **A place in line can be handed on with no trace.** Ann is first, and Bo waits behind her with the same design. She changes the name to Cy's. It's still first, and its history has no line for that.
- **A disabled applicant still holds others up,** until a researcher decides each of their applications.
- **A returned application with 100 lines of history can't be reworded,** though rule 14 says that one with 100 lines can. If the advice was "Give your full name", the applicant has to file again.
- **A name can be invisible.** One Hangul filler (U+3164) is accepted as a name, and arms can be granted under it for good. "Vere" followed by a zero-width space can be entered beside "Vere" with the same design.
- **Someone who leaves the office can read for a few seconds more.** A researcher began a request for the list, was disabled, and finished sending it two seconds later. The reply had a design that was filed after they were disabled. At three seconds it was refused. Changes that were held back in that way were all refused.

## 2027-01-09, a second look, at e8e212e
Two more bugs, both on the page, and the first can cost an applicant their place. The code hasn't changed since the review above, so its two bugs are still open. I found no wrong grant, and nothing of another's pending design on an applicant's screen.

### What I tried
All of it was on the built server, with Chromium for the page, apart from one scene for a session's 30 days.
- **Sessions and navigation:** a session that ends under an open decision, an applicant signing in after a researcher on one browser, Back under the Approve dialog, a slow or dead connection while designing, and choosing by keyboard.
- **Text and screens:** 17 odd names and statements, such as a NUL, a byte order mark and `</script>`, each refused or else revised and granted unaltered. The HTML that the server sends for 12 addresses, to a visitor, two applicants and a researcher. Sorting, searching and paging the tables as they change.
- **Running it:** upgrades from 374b709 and 4df30b8 with tabs left open, two servers on one folder, and a store that's cut short, which is refused or logged. A mail relay that's down over a kill, or has one full mailbox. Two registrars demoting each other at once, 60 times.

### Bugs
Both start from a new office at a standard of 2, with Vere's three gold stars on plain blue in the register.

**1. Advice that was written for one design can return another, which is clear, without the usual stop.**
- *Input.* Ann files Vere's design. A researcher opens her file, presses Return with advice, and types "Too close to Vere." Their session ends, because it's 30 days old or they've changed their password elsewhere. Ann revises to one silver tower on red, divided by a chevron. The researcher signs in again in the dialog, and presses Return it.
- *Right answer.* The first press is stopped with "this has changed since you opened it", and Ann stays first in line. That's what happens if the session doesn't end, however long the new design has been on the screen. Rule 6 has a researcher decide on what they saw, and a return can't be undone.
- *What it did.* The file was redrawn with the tower and "Nothing stands in its way", with the old advice still in the form and no message. The first press went through. Ann's clear design was returned as "Too close to Vere.", and she lost her place.
- *Two more ways.* It's the same if Vere's entry is removed while they're signed out, and Ann changes nothing. It also happens with no end of session, if the researcher presses Add note within a second of Ann's revision, and then Return it. An Approve dialog that was open across a sign-in was rightly refused.

**2. While a search is on its way, a suggestion can change a feature that's marked to keep.**
- *Input.* On a connection with two seconds' delay, an applicant opens `/?arms=blue-plain-star-gold-4&keep=emblem`, and chooses the rose. Before the new search has come, they press "Change the background to red".
- *Right answer.* Four gold roses on red, or no such button until the search has come. NOTES.md says that a mark keeps its feature's new value, and the desk says "no suggestion will change them".
- *What it did.* The design became "Four gold stars on red", with Keep still ticked on the emblem. Applying and revising do the same. The verdict does say "Searching…", but the last design's suggestions stay under it, as does its "1 difference" from Vere. On the revising form they were still there 40 seconds into an outage.

### For the owner to decide
- **The revising form forgets a design and its marks without a word.** Choose a new number, tick Keep, follow the form's own link to Vere's entry, and go Back. Both are as they were saved, with no notice, and a reload does the same. Typed text is at least quoted, and the form for applying keeps its design.
- **Looking through the backgrounds by keyboard changes the emblem's color,** even if that's marked to keep. From three gold stars on blue, seven presses of the right arrow come back to blue with black stars, since passing gold swaps the two colors. Neither NOTES.md nor the screen mentions the swap.
