// The exit codes of a server that can't start.
import server/scenarios { run_command }
import ../main
import ./recorder { Setup, set_up, with_server }

test "the program exits with 2 if an option is missing or unknown" with scenarios {
  scenarios.run(main.main, autostart: false, () => {
    expect run_command("").exit_code == 2
    expect run_command("--listen 127.0.0.1:8090 --loud").exit_code == 2
  })
}

test "the program exits with 1 if a server has its port, and that server goes on" with scenarios {
  with_server(() => {
    expect run_command("--listen 127.0.0.1:8090").exit_code == 1
    set_up(Setup {})
  })
}
