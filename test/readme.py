"""Runs README.md's examples, and expects what it shows. test/hosts.sh runs it, once it has built the caller."""
import pathlib
import re
import subprocess

page = pathlib.Path("README.md").read_text(encoding="utf-8")


def blocks(language):
    return re.findall(rf"^```{language}\n(.*?)^```$", page, re.MULTILINE | re.DOTALL)


def expect(command, shown):
    done = subprocess.run(command, shell=True, stdout=subprocess.PIPE, stderr=subprocess.STDOUT, text=True)
    assert done.stdout == shown, f"{command} printed:\n{done.stdout}"


commands = [example.split("\n", 1) for block in blocks("console") for example in re.split(r"(?m)^\$ ", block)[1:]]
assert commands
for command, shown in commands:
    expect(command, shown)

[program], [shown] = blocks("cpp"), blocks("text")
pathlib.Path("dist/readme.cpp").write_text(program, encoding="utf-8")
subprocess.run(["make", "-s", "dist/readme"], check=True)
expect("dist/readme", shown)
print("README.md's examples ran as shown.")
