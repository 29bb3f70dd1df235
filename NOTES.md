# Notes

## Open questions
There are none.

## Rules that must always hold
A design has five features: its background, its dividing pattern, its emblem, the emblem's color and the number of emblems. Two designs are *too close* when fewer features differ than the office requires, which is its *standard*. A person may *mark* any features to keep. A design *will do* if it's clear of all that a search covers, and leaves every kept feature as it is. A *suggestion* is a whole design that a search puts forward, and an *offer* is a suggestion that a researcher has attached to their advice. An application's *verdict* is that it's clear, is too close, or has to wait. If it's still too close, though to other arms, it has the same verdict.

### Grants
1. No design is approved while it's too close to arms in the register, even when two approvals happen together.
2. No application is approved while it's too close to one that's waiting ahead of it.
3. Arms are only granted by approving an application, and are just the arms that were applied for. They're never changed or removed.
4. A waiting application that's clear of the register and of those ahead can be approved, whatever its marks.

### Decisions
5. Only a researcher approves or returns an application, and never their own. They decide on what they saw, including its marks and whether it was clear. So if the application, its verdict or an attached design changes while they're writing advice, their next press is stopped and they're told, even if the change has been undone, and whatever else they did meanwhile. What they typed stays, as do the offers that still do, and the press after that sends what the form then shows.
6. No application is returned while it's clear of the register and too close to one that's waiting ahead. It keeps its place, and its applicant sees only that it's waiting.
7. Advice only offers designs that the applicant's own search suggests, with their marks, and that clear the whole line. It offers up to three, each once, however few there are to choose from.

### The register
8. Only researchers change the register, and only a registrar changes the standard.
9. An entry's number is never used again, even if the entry is removed.
10. Each time that existing arms are entered, corrected or removed, one true line is added to the register's history, with who, when, the entry's number, and the name, source and design before and after. Nothing else adds one. Only the office reads it, and nobody changes or removes a line.

### Applications
11. Only its applicant files, revises or withdraws an application, and only at the stage that they saw. Nobody in the office files or revises one. Once it's approved or withdrawn, it never changes.
12. A new or revised design takes the last place in line, and so does a returned application that's sent again, even unchanged. Nobody moves ahead of anyone else. A waiting application keeps its place if only its name, statement or marks change.
13. Each time that an application is filed, takes a new place, or is returned, approved or withdrawn, one true line is added to its history. That line is as private as the application, and never changes.
14. An account files at most 100 applications, counting closed ones. An application with 100 lines of history takes no new place. It can still be decided or withdrawn, but only a waiting one can still be reworded.
15. Nobody enters the office while they have an application that's waiting or returned, even if they file as the role is given.
16. An offer is called taken just when it's too close to arms in the register, at today's standard. Neither that nor a refusal to send it depends on anyone else's application, so a waiting one never takes it.
17. An offer's button sends just that design, and only while it's free and the application's present advice offers it. That's a revision, which leaves the name, statement and marks as they are.

### Secrets
18. An applicant never sees another's design until it's approved. That goes for returned, withdrawn and replaced designs too, and for the advice and offers that were sent to another. They never see another's marks, which don't reach the register. Their search covers the register alone, and never depends on anyone's application. They're told how many applications are ahead of theirs, and nothing else about them.
19. Research notes stay within the office, and nobody changes or removes one.

### Searching and designing
20. A search lists just the designs that are too close, whatever is marked. Every suggestion will do. The desk passes over no nearer design whose contrast is as good, and says that none will do only when that's true.
21. A kept feature never changes through a suggestion, or through choosing another feature. Until a design's own search has come, the screen shows no suggestion and no close arms.
22. A form saves or refuses just the design that it shows.

### Who may do what
| | Applicant | Researcher | Registrar |
|-|-|-|-|
| Read and search the register | yes | yes | yes |
| File and revise applications of their own | yes | no | no |
| See and search everyone's applications, and keep notes | no | yes | yes |
| Approve or return an application | no | yes | yes |
| Enter, correct and remove existing arms, and read the history of that | no | yes | yes |
| Invite and disable applicants | no | yes | yes |
| Set the standard, and give roles | no | no | yes |

## Other rules that a user would notice

### Designing
- An emblem can't be the color of its background, so choosing that swaps the two, and the screen says so. If the other color is kept, that choice can't be made, and the screen says why. A color on a color, or a metal on a metal, gets a warning and is allowed.
- A dividing pattern is drawn in two shades of the background, so a shield shows nothing but its five features. Its blazon says so, as in "Per fess light and dark Azure". Black is drawn with its dark shade first, so it's "dark and light Sable".
- Marks are set on the desk, and when applying or revising. None is set at first, or on an application that was saved without them. A link to the desk carries them, and so does going on to apply. A person can change a marked feature by choosing it, and the mark then keeps its new value.
- On a phone, the verdict stays in view while features are chosen.
- If a design is saved elsewhere while it's being corrected or revised, the form combines the two changes feature by feature, and is stopped before it saves. If that would make the emblem the color of its background, the form keeps its own two colors, combines the rest, and says so. Pressing again saves those colors, and "Use theirs" only takes a color that doesn't collide.

### Searching
- An applicant's search says that it covers the register alone. The office's own desk covers the line too.
- When something is too close, a search suggests every single change that will do. If none of those has good contrast, it adds all the nearest designs that will do and have it. If it still has nothing, it gives the nearest with poor contrast.
- If no design will do, the search names each mark that would let one do if it alone were lifted, or says that lifting one isn't enough. If no design is free even with nothing kept, it says that instead.
- The nearest designs are counted, and grouped by which features change. Each group shows six at first. Single changes are all shown. A suggestion with poor contrast is labeled so, in advice too.
- An application's file suggests what its applicant's own search would, less any that are too close to another waiting application, ahead or behind. It looks no further, and says so if the line takes them all. If the applicant's search finds that no design will do, the file says the same, so the marks that it names go by the register alone.

### The line
- A design that's too close can be filed. It then holds up later ones that are too close to it, even if it has to wait itself, until it's returned, revised or withdrawn. A returned application has no place, and holds nobody up.
- A person's own arms and applications count against their next one, like anyone else's.
- A new standard applies at once to everything that's waiting, and undoes no grant.
- The revising form is stopped once if its application has moved.
- An applicant is emailed a link when their application is approved or returned. The mail says nothing more.
- Saved data may have someone in the office with an open application, from before rule 15. They keep their role, and can be promoted to registrar or moved back. They can withdraw the application, but can't revise it or send an offer.

### Advice and offers
- The advice that's drafted for a researcher speaks only of the register, so it's empty if nothing there is too close.
- A researcher may attach designs while an earlier application is in the way too, and the form warns that this can hint at its design. No offer is reserved for the applicant.
- A return is also stopped once by a revision, or a change in whether it's clear, between opening the file and beginning the advice. If the application leaves the line or comes to have to wait, the advice form goes, and its text is only quoted in a notice.
- A design that can't be attached any more leaves the advice form at once, and the stopped press names it. If it comes free again before that press, it's attached again if there's room, and the press is still stopped.
- A returned application labels each offer as still free or taken. A taken one stays in view, has no button, and names the arms that it's too close to, closest first and three at first. If all are taken, the screen says so and points to Revise. Any of them can be opened in the revising form, and sent from there.
- If an offer is taken by the time that its button is pressed, the applicant is told which arms are closest, and the labels are brought up to date.

### Existing arms
- Existing arms are facts, so they can be entered however close they are to others. The same arms can't be entered twice under one name.
- An entry that was saved before the register had a history has no lines until it next changes. A removed entry's lines are only on the history's own screen. A printed entry leaves its history off.

### The office
- The standard can be from 1 to 5.
- With 20,000 of the longest applications waiting, each of the office's screens still opens, and its decisions go through. With 5,000 entries as well, a search or a file answers within a second, at any standard.
