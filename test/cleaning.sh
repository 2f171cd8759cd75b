#!/bin/sh
set -e
stet build checks/cleaning.stet -o tmp/cleaning
tmp/cleaning
