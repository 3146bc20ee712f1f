// A ban keeps one action out of a region, whether or not the table lists its states.

import ./regions { Region }
import ./schema { Action }

pub data Ban { line_number: Int, action: Action, region: Region }
