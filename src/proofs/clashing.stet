// Why a shape gets no clash from a cut, from a turn or from a link that's clear.

part of shape
