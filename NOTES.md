# Notes

## Open questions
- **How much of a mixture is an interrupted upgrade?** A listing can't tell an upgrade that stopped
  after one file from a single file that someone copied in from a later release. Both are reported
  as an unfinished upgrade, with a count of how far it got, so that staff can judge.
- **Which way was it going?** A listing has no dates, so a mixture is always read as going from the
  older release to the newer one, never as a rollback.
- **How are upload folders known?** The spec doesn't say. A release list declares them, and staff
  can name more. None is guessed from its name.

## Rules that always hold
1. Every file in the listing is accounted for once, and belongs to at most one installation.
2. A file whose fingerprint matches no release is never called safe to overwrite, or obsolete.
3. Nothing in a customer's upload folder is ever called obsolete.
4. Releases that explain the listing equally well are reported together.
5. A file that a reported release still ships is never called obsolete.
6. Following an upgrade's steps gives every file of the new release.
