# Closing the Fault Tree

An HTTP service that queues the tests of a spacecraft fault investigation. See SPEC.md and NOTES.md.
