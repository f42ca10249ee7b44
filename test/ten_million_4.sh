#!/bin/sh
exec sh bench/check.sh 4
