#!/usr/bin/env python3
"""Starts the built server on data that an earlier build saved, with its narrower periods.

Each archive in old_data/ is the data folder that the build of commit cc19131 left. Its accounts are
made up, and its times are on 2027-01-07.
"""
import tarfile
from pathlib import Path

from serving import call, is_up, running_server, sign_in, wait_for


def unpacked(name):
    with tarfile.open(Path(__file__).parent / "old_data" / f"{name}.tar.gz") as archive:
        archive.extractall(name)
    return name


def at(clock):
    return f"2027-01-07T{clock}:00.000Z"


def refuses_a_missing_hold():
    """A check passed at 02:00, the travel time went from 2 to 4 hours, and one failed at 03:00.

    That build left the pallet P clear, though it was packed from 04:00 to 05:00.
    """
    with running_server(unpacked("slowed")) as server:
        assert server.wait(timeout=30) != 0
    assert 'break its invariant "a failure holds every pallet' in open("server.log").read()


def opens_a_release():
    """Check 4's period is 04:00 to 06:00. A was packed from 05:59 to 06:59, and was released.

    Two people were also invited as Bo.
    """
    with running_server(unpacked("released")):
        wait_for(is_up)
        quality = sign_in("quinn")
        packed = call(quality, "incidents/report", number=4)["incident"]["packed"]
        assert packed == {"from": at("04:00"), "until": at("06:00")}, packed

        record = call(quality, "pallet_record/find", typed_label="A")
        assert record["pallet"]["standing"]["status"] == "clear"
        change = {"was": record["details"], "now": record["details"] | {"began": at("05:58")}}
        call(quality, "corrections/correct_pallet", label="A", change=change, confirmed=[at("05:58")])
        assert call(quality, "pallet_record/find", typed_label="A")["pallet"]["holds"] == [4]

        call(quality, "people/invite", name="Bo", email="bob@example.com", role="operator")
        assert [person["name"] for person in call(quality, "people/list")].count("Bo") == 2


refuses_a_missing_hold()
opens_a_release()
