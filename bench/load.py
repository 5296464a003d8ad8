# Times a built program on a family's Persian calendar: python3 bench/load.py PROGRAM [WORD]
# With a word, it only times the parts whose names contain it. What's printed is thrown away.
import os
import subprocess
import sys
import tempfile
import time

PROGRAM = os.path.abspath(sys.argv[1])
WORD = sys.argv[2] if len(sys.argv) > 2 else ""

MONTHS = "".join(f"month M{n} {days}\n" for n, days in enumerate([31] * 6 + [30] * 5 + ["29 30"], 1))
LEAP_PLACES = [1, 5, 9, 13, 17, 22, 26, 30]
CYCLE = f"leap {' '.join(map(str, LEAP_PLACES))}\ncycle 33\n"
LIST = "".join(f"leap {year}\n" for year in range(1400, 2400) if year % 33 in LEAP_PLACES)
START = "start 1405-10-19 09:00\n"
QUICK_PARTS = "".join(f"{part} 20ms\n" for part in ["lift", "ramp", "tip", "gap", "chute", "cam"])
DESIGNS = {
    "century": f"{MONTHS}{CYCLE}{START}until 1506\nballs 150\n",
    "cycle": f"{MONTHS}{CYCLE}{START}until 500000000\nballs 200\n",
    "list": f"{MONTHS}{LIST}{START}until 500000000\nballs 200\n",
    "seconds": f"{MONTHS}{CYCLE}{START}until 2406\nballs 200\nbeat 1s\n{QUICK_PARTS}",
    "tiny": "month A 3\nstart 1-1-1\n",
    "crowded": f"{MONTHS}{CYCLE}{START}until 3000\nballs 65535\n",
    "long-cycle": f"{MONTHS}{LIST}cycle 1009\n{START}until 10000000\nballs 600\n",
}

MOMENTS = [
    f"{1406 + n // 20}-{1 + n * 7 % 12}-{1 + n * 11 % 29} {n * 5 % 24}:{n * 13 % 60}:{n * 17 % 60}"
    for n in range(2000)
]

PARTS = {
    "plan": ["plan century"],
    "show 2,000 as text": [f"show century {moment}" for moment in MOMENTS],
    "show 2,000 as pictures": [f"show century {moment} --svg" for moment in MOMENTS],
    "run 100 years, quiet": ["run century 1405-10-19 09:00 --for 36524d --quiet"],
    "run 10 years, listed": ["run century 1405-10-19 09:00 --for 3652d"],
    "restart, ball a second": ["restart seconds 2300-01-01 --stopped 1406-01-01"],
    "far plan, cycle": ["plan cycle"],
    "far plan, list": ["plan list"],
    "far jump, cycle": ["show cycle 499999999-12-29 12:00"],
    "far jump, list": ["show list 499999999-12-29 12:00"],
    "unusual: tiny": ["run tiny 1-1-2"],
    "unusual: 65,535 balls": ["show crowded 2999-12-29 12:00"],
    "unusual: long cycle": ["show long-cycle 9999999-12-29 12:00"],
}


def seconds_for(commands):
    silence = [(os.POSIX_SPAWN_OPEN, 1, os.devnull, os.O_WRONLY, 0)]
    began = time.perf_counter()
    for command in commands:
        child = os.posix_spawn(PROGRAM, [PROGRAM, *command.split()], {}, file_actions=silence)
        assert os.waitpid(child, 0)[1] == 0, command
    return time.perf_counter() - began


def peak_kb(command):
    timed = ["time", "-f", "%M", PROGRAM, *command.split()]
    return int(subprocess.run(timed, stdout=subprocess.DEVNULL, stderr=subprocess.PIPE).stderr)


with tempfile.TemporaryDirectory() as folder:
    os.chdir(folder)
    for name, text in DESIGNS.items():
        with open(name, "w") as design:
            design.write(text)

    for name, commands in PARTS.items():
        if WORD in name:
            times = [seconds_for(commands)]
            while sum(times) < 3 and len(times) < 500:
                times.append(seconds_for(commands))
            median = sorted(times)[len(times) // 2]
            print(f"{name:24}{median * 1000:11.2f} ms{peak_kb(commands[-1]):8} KB", flush=True)
