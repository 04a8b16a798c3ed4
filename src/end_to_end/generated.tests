// Generated installations, whose reports are compared with a model's, and whose plans are carried
// out.
import io
import server/scenarios { run_command }
import ../detours { Detour }
import ../fixtures { real_path }
import ../installations { Installation, Link, Version }
import ../sites { Site, Spot }
import ./reports { carry_out, commands_to, lines_under, offers_and_refusals, plans_in }
import ./scenes { skip_options, with_disk }

fn expect_live(installation: Installation, version: Version, public: [Link] = Link.all) {
  expect real_path("/pub/other") == "/tmp"
  for link in public {
    path = "/pub/{link.name}"
    wanted = installation.unaliased(link) else continue
    if installation.drops(version, wanted) {
      expect not io.list_names("/pub").has(link.name)
    } else {
      expect real_path(path) == installation.own_file(version, wanted)
    }
  }
}

test "the verdict on a generated installation is the model's" (installation: Installation)
    with scenarios {
  with_disk([], () => {
    installation.lay_out()
    result = run_command("{installation.options()} --links")
    expect result.exit_code == installation.exit_code()
    for link in Link.all {
      path = real_path("/pub/{link.name}") else continue
      owner = installation.release_of(link)?.name else "no release"
      expect result.stdout.contains("  /pub/{link.name} ends in {owner}, at {path}\n")
    }
  })
}

test "with all the links on one release, the verdict is the model's, whichever way I'm going" (
  generated: Installation,
  live: Version,
  from: Version?,
  to: Version?,
) with scenarios {
  with_disk([], () => {
    installation = generated.switched_to(live)
    installation.lay_out()
    var options = installation.options()
    for version in installation.installed() {
      if version == from {
        options.add(" --from {version.name}")
      } else if version == to {
        options.add(" --to {version.name}")
      }
    }

    expect run_command(options).exit_code == installation.exit_code()
  })
}

test "each way out of a generated installation is offered just if it's complete, and works" (
  installation: Installation,
  to: Version,
) with scenarios {
  with_disk([], () => {
    installation.lay_out()
    direction = if installation.installed().has(to) { "--to {to.name}" } else { "" }
    printed = plans_in(run_command("{installation.options()} {direction}").stdout)

    // A release in use only goes without a plan if there's nothing to do.
    for version in installation.in_use() {
      if not printed.any(plan => plan.destination == version) {
        expect installation.is_complete(version)
        expect_live(installation, version)
      }
    }

    for plan in printed {
      expect (plan.commands is not none) == installation.is_complete(plan.destination)
      commands = plan.commands else continue
      for command in commands { carry_out(command) }
      expect_live(installation, plan.destination)
      installation.lay_out_links()
    }
  })
}

test "to skip links that no other leads through is as good as removing them" (
  installation: Installation,
  is_chosen: [Bool; 4],
) with scenarios {
  with_disk([], () => {
    installation.lay_out()
    skipped = Link.all.filter(link => is_chosen[Int(link)] and not installation.has_alias(link))
    paths = skipped.map(link => "/pub/{link.name}")
    result = run_command("{installation.options()} --links {skip_options(paths)}")
    for path in paths { fixtures.remove(path) }
    expect result == run_command("{installation.options()} --links")
  })
}

test "a generated installation's plans work, and have no command for what's skipped" (
  installation: Installation,
  is_skipped: [Bool; 4],
  skips_current: Bool,
  skips_alternatives: Bool,
) with scenarios {
  with_disk([], () => {
    installation.lay_out()
    var paths = Link.all.filter(link => is_skipped[Int(link)]).map(link => "/pub/{link.name}")
    if skips_current { paths.push("/opt/current") }
    if skips_alternatives { paths.push("/alt") }

    for plan in plans_in(run_command("{installation.options()} {skip_options(paths)}").stdout) {
      // A release's own files may need current to move.
      if installation.is_complete(plan.destination) and not skips_current {
        expect plan.commands is not none
      }

      commands = plan.commands else continue
      for command in commands {
        expect command.words().last() is some(changed)
          and not paths.any(path => changed.starts_with(path))
        carry_out(command)
      }

      expect_live(installation, plan.destination, Link.all.filter(it => not is_skipped[Int(it)]))
      installation.lay_out_links()
    }
  })
}

test "the links that a generated site is missing are the model's, and only they change the verdict" (
  site: Site,
) with scenarios {
  with_disk([], () => {
    site.lay_out()
    result = run_command("{site.options()} --layout /layout")
    expect lines_under("Missing links:", result.stdout) == site.missing()
    expect result.exit_code
      == if site.missing().is_empty() { run_command(site.options()).exit_code } else { 3 }
  })
}

test "a generated site's plan is offered just if nothing is missing or taken, and makes every link" (
  site: Site,
  to: Version,
) with scenarios {
  with_disk([], () => {
    site.lay_out()
    options = "{site.options()} --layout /layout --to {to.name}"
    report = run_command(options).stdout
    refusal = "Can't finish the switch to {to.name}"
    expect report.contains("{refusal}, which has missing files") == not site.is_complete(to)
    if not site.is_complete(to) { return }

    expect lines_under(refusal, report) == site.taken(to)
    if not site.taken(to).is_empty() { return }

    commands = commands_to("finish", report)
    for command in commands { carry_out(command) }
    for spot in Spot.all {
      expect real_path(spot.path) == match site.item_after(to, spot) {
        some(item) => some("{site.home(to)}/{item.path}")
        none => if site.has_file(spot) { copy spot.path } else { none }
      }
    }

    is_current = real_path("/opt/current") == site.home(to)
    for command in commands.filter(it => it.starts_with("ln -sT")) {
      expect command.contains(if is_current { "../opt/current/" } else { "..{site.home(to)}/" })
    }

    after = run_command(options)
    expect commands_to("finish", after.stdout).is_empty()
    expect (after.exit_code == 0) == Spot.all.any(spot => site.item_after(to, spot) is not none)
  })
}

test "a release's links through a shared link get the offers and refusals of straight ones" (
  detour: Detour,
  is_downgrade: Bool,
) with scenarios {
  with_disk([], () => {
    options = detour.options() + if is_downgrade { " --to v1" } else { "" }
    detour.lay_out(is_straight: true)
    expected = offers_and_refusals(run_command(options).stdout)
    expect expected.size == 2

    detour.lay_out(is_straight: false)
    report = run_command(options).stdout
    expect offers_and_refusals(report) == expected

    // A release that was offered isn't found to have missing files afterward.
    for command in commands_to("finish", report) { carry_out(command) }
    expect (run_command(options).exit_code == 0) == expected[0].heading.starts_with("To finish")
  })
}
