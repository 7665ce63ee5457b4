# Read Along Place Broker

A TCP server that shares a tutor's place in a story with learners who read other editions of it.
