#!/usr/bin/env python3
# A replaced tree has just the ACLs that it had before, and a version has the test tree's. The
# simulated disk has none, so this runs the built program.
import errno, itertools, os, struct, subprocess, sys

ACCESS, DEFAULT = "system.posix_acl_access", "system.posix_acl_default"


def letting_in(user):
    entries = [(1, 7, -1), (2, 5, user), (4, 5, -1), (16, 5, -1), (32, 0, -1)]
    return struct.pack("<I", 2) + b"".join(struct.pack("<HHi", *entry) for entry in entries)


def acls(path):
    return {kind: os.getxattr(path, kind) for kind in os.listxattr(path) if "posix_acl" in kind}


def set_acl(path, kind, acl):
    if acl:
        os.setxattr(path, kind, acl)
    elif kind in acls(path):
        os.removexattr(path, kind)


def holdout(*arguments):
    subprocess.run([os.environ["PROGRAM"], *arguments], check=True, stdout=subprocess.DEVNULL)


os.mkdir("rec")
with open("rec/clips.csv", "w") as manifest:
    manifest.write("file,drive,source,first_frame,last_frame,street,day,rain,dark,crowd\n")
holdout("init", "sets")
holdout("update", "sets", "rec")

# New folders inherit the default ACL of the sets, which may let in someone whom the tree doesn't.
choices = itertools.product([None, letting_in(1001)], *2 * [[None, letting_in(1002)]])
for run, (inherited, access, default) in enumerate(choices):
    try:
        set_acl("sets", DEFAULT, inherited)
        set_acl("sets/test", ACCESS, access)
        set_acl("sets/test", DEFAULT, default)
    except OSError as error:
        if error.errno != errno.EOPNOTSUPP:
            raise
        with open(os.environ["SKIP_FILE"], "w") as reason:
            reason.write("this disk has no ACLs")
        sys.exit()

    before = acls("sets/test")
    holdout("update", "sets", "rec", "--test", str(run))  # A new report replaces the trees.
    assert acls("sets/test") == before, f"run {run}: the test tree's ACLs have changed"

with open("rec/a", "w") as clip, open("rec/clips.csv", "a") as manifest:
    clip.write("video")
    manifest.write("a,a,a,0,9,a,2027-01-04,no,no,no\n")
holdout("update", "sets", "rec", "--test", "100")
holdout("freeze", "sets", "rec", "v1")


def permissions(path):
    stat = os.stat(path)
    return stat.st_uid, stat.st_gid, stat.st_mode, acls(path)


def expect_version_to_follow(change):
    wanted = permissions("sets/test")
    holdout("update", "sets", "rec")
    assert permissions("sets/frozen/v1") == permissions("sets/test") == wanted, change
    holdout("check", "sets", "rec")


# Each of these updates has nothing else to do. Only root can give a folder away.
for acl, kind in itertools.product([letting_in(1003), None], [ACCESS, DEFAULT]):
    set_acl("sets/test", kind, acl)
    expect_version_to_follow(kind)
for owner in [(1004, -1), (-1, 1005)] if os.geteuid() == 0 else []:
    os.chown("sets/test", *owner)
    expect_version_to_follow(owner)
