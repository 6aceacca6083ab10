# Exam Versions and Keys

A TCP server that turns a teacher's multiple-choice questions into several shuffled papers, each with its answer key.
