# What's in this folder

`run.stet` sends the largest requests through the built server. `stet test --scripts` runs it. All the other tests are in src/.

Each subfolder is a data folder that a real build of an earlier release wrote, and is named `RELEASE-release-SUBJECT`. src/upgrade.tests starts today's server on a copy of each, and its comments say what each one holds. Never start a server on one in place, since that rewrites it.

## The releases

A release here means the builds that wrote one layout of the stored data, and each layout has its file in saved/. To get a release, build the commit in this table.

| Release | Commit | Its file in saved/ | What it began to store |
|-|-|-|-|
| First | `58c1970` | 0001 | Pharmacies, assignments, sections and edits |
| Second | `fb1da19` | 0002 | What each version still states |
| Third | `15506fe` | 0003 | Reconciliations |
| Fourth | `ecbe6da` | 0004 | Withdrawals |
| Fifth | `93f418f` | 0005 | Restores |

Today's program still has the fifth's layout. It has since gained the warnings and the ranks of admins, which needed no new one.

## Making another folder

1. Build that release, and start it on a folder that doesn't exist yet. From the project's top, for the fifth:

       git worktree add --detach ../fifth 93f418f
       (cd ../fifth && stet build)
       DATA=test/fifth-release-example ADMIN_NAME=chief ADMIN_PASSWORD='a long password' ../fifth/tmp/main

2. Add a pharmacy and make the edits that the test needs, as the example in the main README.md does. Keep them few and short, since the folder is committed.
3. Stop the server with Ctrl-C, and delete the folder's `state.room`, which is only reserved space. Remove the build with `git worktree remove ../fifth`.
4. `embed` the folder in src/upgrade.tests, with a comment on what it holds, and pass it to `with_data`. That adds the admin `deputy`, since a real password hash doesn't match in a simulation.
