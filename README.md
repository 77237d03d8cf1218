# Rain Above the Canyon

A full-screen terminal program, written in Stet.

    stet run        # runs it. Press + to count, and q to quit
    stet test       # checks the code and runs its tests
    stet release    # writes a release to out/

- src/app.stet has the state and the rules, src/view.stet has the screen and the keys, and src/main.stet runs them on the terminal.
- src/view.tests and src/main.tests run them without a terminal. `stet test --scripts` also runs test/run.stet, which types into the built program.
- package.stet lists what the program may access.
- AGENTS.md has instructions for coding agents. `stet doc first tool` prints the guide to the language, and `stet doc extra/term_ui` describes the widgets.
