#!/bin/sh
set -e
stet build checks/generated.stet -o tmp/generated
tmp/generated
