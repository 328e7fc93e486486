import server/scenarios { run_command }
import ./helpers { calm_season }

fn with_game(scene: fn()) { scenarios.run(main, autostart: false, scene) }

test "a short outing ends with the diary, the stores and a verdict" with scenarios {
  with_game(() => {
    run = run_command(
      "--season {calm_season}",
      input: "march 24\nwrite Too cold.\ndance\nhome\nlook\n",
    )
    expect run.exit_code == 0 and run.stderr == ""
    expect run.stdout.contains("> dance\nThat isn't a command. Type help for the list.\n")
    expect run.stdout.ends_with("""
      THE DIARIES OF THE EXPEDITION
      Day  Party    Mile
        2  Leader     24  Camped after 24 miles in 2 days.
        2  Leader     24  Too cold.
        4  Leader      0  Reached the hut after 24 miles in 2 days.
        4  Leader      0  Home, fit (12/12), with 444 food, 111 fuel, 10 flags on the sleds.

      THE STORES   food  fuel flags
      Carried         0     0     0
      Stored        764   211    10
      Eaten          36     9     0
      Lost            0     0     0
      Total         800   220    10
      Landed        800   220    10

      RETREAT. You never saw the Pole, but everyone walked home.

      """)
  })
}

test "the end of the input calls the airplane" with scenarios {
  with_game(() => {
    expect run_command("", input: "march 50").stdout.ends_with("and 12 had to be flown out.\n")
  })
}

test "a season has to be a number" with scenarios {
  with_game(() => { expect run_command("--season winter").exit_code == 2 })
}

const readme: [u8] = embed "../README.md"

test "the example in README.md runs as shown" with scenarios {
  page = readme.utf8() else panic("it's text")
  example = page.cut_text("## An example").1 else panic("it has an example")
  shown = example.cut_text("\n## ").0.lines().filter_map(line => line.strip_prefix("    "))
  typed = shown.filter_map(line => line.strip_prefix("> "))
  expect typed.size > 0
  with_game(() => {
    run = run_command("--season 1912", input: typed.join("\n"))
    expect run.stdout.contains("\n{shown.join("\n")}\n> quit\n")
  })
}
