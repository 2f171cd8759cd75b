#!/bin/sh
set -e
stet build checks/cut_outs.stet -o tmp/cut_outs
tmp/cut_outs
