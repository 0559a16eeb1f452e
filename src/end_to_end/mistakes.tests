// Files that are refused, and others that only look as if they should be.
import server/scenarios { run_command, write_file }
import /src/main { with_tool }
import ./helpers { refusal }
import ./samples { small }

test "bad input exits with 2, and prints no figures" with scenarios {
  with_tool(() => {
    expect run_command("study") == refusal("\"study\": no such file or folder")
    write_file("study", "")
    expect run_command("study") == refusal("study: there's no 'rates' line")
    write_file("study", small.replace("passes 1", "passes x"))
    expect run_command("study") == refusal("study:4: 'x' isn't a count of 1 or more")
    write_file("study", [u8(0xff)])
    expect run_command("study") == refusal("study: this isn't UTF-8 text")
    expect run_command("").exit_code == 2
  })
}

test "a level isn't lost in the comment above it when only a carriage return parts them"
    with scenarios {
  // An editor shows three levels. They break the limit, but would meet it without the middle one.
  input = """
    overlook 0%
    limit 1%
    rates 2%
    level full check all passes 100  # start here
    level skim check 1/50 passes 100
    level spot check 1/2
    """
  with_tool(() => {
    expect run_command("-", input: input).exit_code == 1
    expect run_command("-", input: input.replace("here\n", "here\r"))
      == refusal("-:4: this line has an unusual line break (U+000D) in it; retype it with Enter")
  })
}

test "a plan isn't accepted for rates of 5 and 20 ppm when 5.000ppm may have meant 5000"
    with scenarios {
  input = """
    overlook 5%
    limit 1%
    rates 5.000ppm 20.000ppm
    level full check all passes 100
    level spot check 1/10
    """
  with_tool(() => {
    expect run_command("-", input: input.replace(".", "")).exit_code == 1
    expect run_command("-", input: input) == refusal(
      "-:3: '5.000ppm' reads two ways; write 5000ppm if the point groups thousands, or 5ppm if it's a decimal point"
    )

    in_limit = input.replace("1%", "102.500ppm").replace("5.000ppm 20.000ppm", "0.5%")
    expect run_command("-", input: in_limit) == refusal(
      "-:2: '102.500ppm' reads two ways; write 102500ppm if the point groups thousands, or 102.5ppm if it's a decimal point"
    )
  })
}

test "figures that only look like grouped thousands are read as decimals" with scenarios {
  input = """
    overlook 2.500%
    limit 1%
    rates 0.500ppm 5.5ppm 5.0000ppm 1234.567ppm 20000ppm
    level full check all passes 100
    level spot check 1/10
    """
  production = """
    Defect rate   Checked  Removed    Shipped  Escaped  Outgoing  Limit
       0.00005%  10.0004%  0.0000%  100.0000%  0.0001%   0.0001%  met
       0.00055%  10.0048%  0.0001%   99.9999%  0.0005%   0.0005%  met
        0.0005%  10.0044%  0.0000%  100.0000%  0.0005%   0.0005%  met
     0.1234567%  11.1374%  0.0134%   99.9866%  0.1101%   0.1101%  met
             2%  44.3255%  0.8643%   99.1357%  1.1357%   1.1456%  OVER
    """
  with_tool(() => {
    result = run_command("-", input: input)
    expect result.exit_code == 1
    expect result.stdout.contains("\nOverlooked: 2.5% ") and result.stdout.contains(production)
  })
}

test "a mistake in the cover line is bad input, and the message gives the line" with scenarios {
  with_tool(() => {
    expect run_command("-", input: "{small}\ncover 5%..1%")
      == refusal("-:6: '5%..1%' has to start with its lower end")
    expect run_command("-", input: "{small}\ncover 0ppm..50.000ppm") == refusal(
      "-:6: '50.000ppm' reads two ways; write 50000ppm if the point groups thousands, or 50ppm if it's a decimal point"
    )
  })
}

test "a mistake in the pieces line is bad input, and the message gives the line" with scenarios {
  usage = "4: 'pieces' takes one whole number of 1 or more, in digits alone, such as 24000"
  (lines, message) = each(
    ("pieces 24.000", usage),
    ("pieces 0", usage),
    ("pieces 24000\npieces 24000", "5: 'pieces' is given twice"),
  )
  input = """
    overlook 5%
    limit 1%
    rates 1%
    {lines}
    level screening check all passes 100
    level spot check 1/10
    """
  with_tool(() => {
    write_file("study.txt", input)
    expect run_command("study.txt") == refusal("study.txt:{message}")
  })
}
