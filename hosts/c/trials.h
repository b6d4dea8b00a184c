// The trials that compare.c rides each variant through. You can change them, or add your own.
#ifndef TRIALS_H
#define TRIALS_H

#include "comparison/plan.h"

static belt_drive_Point city_cycle[] = {
    {0, 0},   {16, 0},  {22, 14}, {26, 22}, {30, 13}, {32, 13}, {37, 23}, {42, 31},  {45, 25}, {49, 25}, {51, 21},
    {59, 34}, {66, 42}, {69, 37}, {76, 37}, {78, 34}, {85, 42}, {94, 27}, {101, 14}, {108, 0}, {110, 0}};

static Trial trials[] = {
    {.file = "launch", .title = "Launch at full throttle, on the flat", .seconds = 20},
    {.file = "hill", .title = "Hill start at full throttle, up 20% with a passenger", .seconds = 20,
     .gradient = 0.2, .extra_mass = 70},
    {.file = "city", .title = "City cycle, on the flat", .seconds = 110,
     .cycle = {.data = city_cycle, .size = COUNT(city_cycle)}},
};

#endif
