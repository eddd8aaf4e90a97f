"""Measures one run of the built program, $PROGRAM."""
import os


def usage_of(arguments):
    """Discards the output, and returns the resources that the run used. It has to succeed."""
    command = [os.environ["PROGRAM"], "-q", *arguments]
    discard = (os.POSIX_SPAWN_OPEN, 1, os.devnull, os.O_WRONLY, 0)
    environment = {**os.environ, "TMPDIR": os.getcwd()}
    child = os.posix_spawn(command[0], command, environment, file_actions=[discard])
    _, status, usage = os.wait4(child, 0)
    assert status == 0, f"{' '.join(command)[:200]} ended with {status}"
    return usage
