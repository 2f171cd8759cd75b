#!/bin/sh
set -e
stet build checks/budgets.stet -o tmp/budgets
tmp/budgets
