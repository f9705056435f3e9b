# Shared motor bench server

A TCP server that lets several students move the lenses on one optical bench.
