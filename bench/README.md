# Measurements
Build a program with `stet build bench/NAME.stet -o tmp/NAME`, since `stet run` doesn't optimize. Unless they say otherwise, these times are for native code at the default limits, on one x86-64 core with AVX-512.

## Pickups
main.stet times `add` on crowded bags of tetrominoes.

| Bag | Median | 99th percentile | Ran out of steps |
|-|-|-|-|
| 10 x 6 | 0.004 ms | 0.02 ms | never |
| 16 x 16 | 0.015 ms | 0.06 ms | never |
| 24 x 24 | 0.04 ms | 0.16 ms | never |
| 10 x 68 | 0.06 ms | 0.22 ms | never |
| 64 x 64 | 0.1 ms | 1.3 ms | in three calls of four |

looting.stet plays 40,000 pickups, with previews, drops and reloads, in under half a second and about 1 MB. It prints a checksum of every answer, so that two builds can be compared.

Two parts of a pickup have no limit on their steps.
- The worst plain fit that we know of is for an item of a quarter of the bag that just fails to fit anywhere. It takes about 0.1 ms at 64 x 64, 8 ms at 200 x 200, and 2 to 6 seconds at 1000 x 1000.
- The worst count of cells is for a large item and a chain of pockets through every kind. It takes about 1 ms with 60 kinds at 64 x 64, 15 ms with 96 kinds at 200 x 200, and 100 ms with 48 kinds at 1000 x 1000. Several chains at 64 x 64 can take over a frame with about 400 kinds.

## Repacks
repack.stet times whole repacks, of the pickups that `add` refused as too scattered or gave up on. In the last six rows, the player loots until refused and then drops two items. Loot is of one to eight cells, in a bag with two pockets.

| Bag | Repacks | Gave up | Mean moves | Median | Slowest |
|-|-|-|-|-|-|
| 10 x 10, half full, for 20 to 25 cells | 376 | 0 | 3.9 | 0.14 ms | 0.2 ms |
| 64 x 64, half full, for 100 to 1,024 cells | 20 | 0 | 95 | 2.0 ms | 2.2 ms |
| 10 x 6 of loot | 230 | 0 | 3.8 | 0.17 ms | 2.4 ms |
| 12 x 12 of loot | 629 | 1 | 4.1 | 0.2 ms | 2.8 ms |
| 24 x 24 of loot | 254 | 0 | 3.9 | 0.4 ms | 4.0 ms |
| 64 x 64 of loot | 804 | 0 | 3.8 | 1.0 ms | 3.7 ms |
| 10 x 6 of tetrominoes | 320 | 152 | 4.5 | 1.4 ms | 3.1 ms |
| 16 x 16 of tetrominoes | 326 | 200 | 13 | 2.9 ms | 3.4 ms |

It also shows where the default steps stop being enough to find three moves. Each of these bags was filled with rectangles of 2 to 8 cells. Then one of the largest was taken out and up to three others were dragged, so three moves would always make room for it again.

| Bag | Repacks | Moved more than three | Gave up |
|-|-|-|-|
| 10 x 6 | 910 | 0 | 0 |
| 12 x 12 | 1,077 | 0 | 0 |
| 24 x 24 | 1,058 | 0 | 0 |
| 32 x 32 | 542 | 4 | 4 |
| 64 x 64 | 176 | 22 | 28 |

A longer run at 24 x 24 missed 4 in 14,000. With odd shapes the steps run out sooner. Where three moves would do, they missed 1 in 406 at 12 x 12 of loot, 6 in 161 at 24 x 24 of loot, and 20 in 103 at 16 x 16 of tetrominoes. Ruling out three moves typically takes 2 million steps at 24 x 24 of loot, and over 100 million at 64 x 64.

A repack can give up in a small bag that's half empty. It does at 10 x 6, with a staff of 1 x 5 that can't turn, a spear of 10 x 1 and three boxes of 2 x 3, when it's asked for a second spear.

## Wasm and scripts
checks/repack_frames.stet draws hard bags of up to 70 x 70, with large and odd items and up to 250 kinds. In native code, one repack in 14 gave up there. Both it and repack.stet take other limits as arguments. The script was a release build on Node 20, once it had warmed up.

| Build | Slowest repack of loot | Slowest in hard bags |
|-|-|-|
| Native | 4 ms | 9 ms, of 50,000 |
| Wasm | | 14 ms, of 15,000 |
| Script | 16 ms at 10 x 6, and 66 ms at 24 x 24 | 126 ms |
| Script, with 20,000 and 300,000 steps | 7 ms | 12 ms, of 10,000 |

With those lower limits, one repack of loot in 15 gave up at 12 x 12.

## The other calls
Loading 100,000 items takes about 10 ms, in any order of ids. An undo that puts back 5,000 of 20,000 items takes about 1 ms. checks/loading.stet and checks/large.stet print those times.
