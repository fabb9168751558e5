# How the package fits together
README.md says what the package does, and NOTES.md has its rules. This page is for whoever changes it.

## Which calls which
```text
backpack.stet                   the calls
├─ bag/planning.stet            asks for room, and makes a Plan of the Arrangement
│  ├─ search/search.stet        looks for a plain fit, and then for a plain reason to refuse
│  │  ├─ count.stet             counts whether there are cells enough
│  │  └─ pickup/pickup.stet     moves one item, or two
│  │     ├─ shortcut/           tells how the walk would end, if it can
│  │     └─ walk.stet           tries each item, and then each pair
│  │        └─ attempt.stet     tries one item or pair
│  └─ search/repack/repack.stet moves any number, if a repack's pickup found no way
│     ├─ shove.stet             finds most plans, with window.stet
│     ├─ trio.stet              finds any plan of three moves, with landings.stet
│     ├─ clash.stet             backtracks through the new item and one other
│     ├─ backtrack.stet         tries every layout
│     └─ needless.stet          drops a plan's needless moves
├─ bag/contents.stet            finds, adds and drops entries
├─ bag/moves.stet               checks moves, and carries them out
└─ bag/undo.stet                remembers the latest pickup
```
They all stand on these.

| Where | What's there |
|-|-|
| shape.stet, rules.stet, limits.stet | The types that a game sees, and the terms that the claims use. |
| board/ | The bag as masks and a grid. board.stet has three parts: form_store.stet, obstacles.stet and fits.stet. It's built from form.stet, mask.stet and zones.stet. |
| search/arrangement.stet | What every search returns. |
| search/steps.stet, search/meter.stet | What work costs in steps, and the count of them. |
| search/repack/cargo.stet | The items that a repack has to find room for. |
| Each proofs/ folder | Lemmas, which never run. A module's own have to be in a folder beside it, and the shared ones are at the top. |
| proved.stet | The claims about several calls in a row. |

## The shortcut
Nothing but pickup.stet uses search/shortcut/, and it changes no answer. It surveys the bag once (survey.stet, with tags.stet), and gathers facts about each item (profile.stet) and pair (reach.stet). It only makes the attempts that get through sieve.stet and probe.stet. Then forecast.stet works out bounds on what the walk would have cost. It only counts steps one by one if `max_steps` lies between those bounds.

It's for bags of up to 64 columns and 32,000 cells, and for new items of up to 64 cells that span at most 1,024 of the bag's. Its own attempts get an eighth of `max_steps`, and so does its probe.

## Words
| Word | What it means |
|-|-|
| turn | To rotate an item. |
| form | A shape in one bag's terms, with a *stamp* of bits for each rotation that looks different. |
| zone | The cells that one kind of goods may cover. |
| piece | An item's form and zone. |
| spot | A stamp and the cell at its top left corner. It's the board's word for a place. |
| corner | A cell where a scan finds that a stamp fits, even if it would wrap around the bag's edge. |
| room | A search's own mask of the cells that it may use. |
| opener | An item whose going would leave a spot for the new one. |
| landing | A spot in the trio search, with the items that lie under it. |

## Tests and benchmarks
| Where | What's there |
|-|-|
| tests/ | Tests of the calls, as a game sees them. The slow models are model.tests and steps.tests, which must share no code with the package. |
| A .tests file beside the code | Tests of one module from the inside. Each of the shortcut's parts has its own, since the slack in one can hide a slip in another. |
| test/ | Scripts, which `stet test --scripts` runs. One runs README.md's example, and each other builds a program of bench/checks/ with optimization. |
| bench/checks/ | Programs that are tests. Each fails if calls take too long. |
| bench/ itself | Programs that only measure, and are run by hand. bench/README.md has their results. |
| bench/common/ | The shapes, bags and timing that those share. Tests use some of them too. |

Before you commit, run `stet prove --thorough` and `stet test --thorough --scripts`.
