"""Runs the built program, $PROGRAM, for the scripts in this folder."""
import json
import os
import subprocess


def run(patches, supported, installed, wanted=None, seconds=120, **request):
    """Writes a catalog and a request to the working folder, and returns the finished process."""
    with open("catalog.json", "w") as file:
        json.dump({"patches": patches, "supported": supported}, file)
    with open("request.json", "w") as file:
        json.dump({"installed": installed, "wanted": wanted, **request}, file)
    command = [os.environ["PROGRAM"], "catalog.json", "request.json"]
    return subprocess.run(command, capture_output=True, text=True, timeout=seconds)
