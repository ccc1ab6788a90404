// Package track has some distance and timing routines to try the checker on.
package track

import "time"

// BrakingDistance returns metres, for a speed in km/h and a deceleration in cm/s².
func BrakingDistance(speed, deceleration int32) int16 {
	cmPerSecond := speed * 250 / 9
	return int16(cmPerSecond * cmPerSecond / (200 * deceleration))
}

// RouteLength adds up the first count sections, in metres.
func RouteLength(sections [16]uint16, count int) (total uint32) {
	for i := 0; i < count; i++ {
		total += uint32(sections[i])
	}
	return total
}

// RunningTime is how long a train takes to cover a distance, at a speed in km/h.
func RunningTime(metres, speed int64) time.Duration {
	return time.Duration(metres*3600/speed) * time.Millisecond
}
