#!/bin/sh
set -e
stet build checks/spreading.stet -o tmp/spreading
tmp/spreading
