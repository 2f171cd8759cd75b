#!/bin/sh
set -e
stet build checks/large.stet -o tmp/large
tmp/large
